{"title":"Untitled survey","answers":[{"respondent":{"named":"A"},"question":"Like","text":"Kind drivers","tags":[{"theme":0,"span":{"start":0,"end":12}}],"turn":1,"checked":[0]},{"respondent":{"named":"A"},"question":"Change","text":"Rude drivers","tags":[{"theme":0,"span":{"start":0,"end":12}}],"turn":2,"checked":[0]},{"respondent":{"named":"B"},"question":"Like","text":"Cheap fares","tags":[{"theme":1,"span":{"start":0,"end":11}}],"turn":3,"checked":[0,1]},{"respondent":{"named":"C"},"question":"Like","text":"Drivers wait","tags":[{"theme":0,"span":{"start":0,"end":12}}],"turn":4,"checked":[0,1]},{"respondent":{"named":"C"},"question":"Change","text":"High fares","tags":[{"theme":1,"span":{"start":0,"end":10}}],"turn":5,"checked":[0,1]},{"respondent":{"named":"D"},"question":"Change","text":"Drivers speed","tags":[{"theme":0,"span":{"start":0,"end":13}}],"turn":6,"checked":[0,1]},{"respondent":{"named":"E"},"question":"Like","text":"Clean seats","tags":[],"turn":7,"checked":[0,1]},{"respondent":{"named":"E"},"question":"Change","text":"More buses","tags":[],"turn":8,"checked":[0,1]}],"themes":[[0,{"wording":{"name":"Drivers","note":""},"turn":1}],[1,{"wording":{"name":"Fares","note":""},"turn":3}]],"next_theme":2}
