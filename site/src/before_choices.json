{"title":"Untitled survey","answers":[{"respondent":{"named":"Ann"},"question":"Why","text":"The fares are far too dear","tags":[{"theme":0,"span":{"start":0,"end":26}}],"turn":1,"checked":[0]},{"respondent":{"named":"Bob"},"question":"Why","text":"It is always so very late","tags":[],"turn":2,"checked":[0]}],"themes":[[0,{"wording":{"name":"Fares","note":""},"turn":1}]],"next_theme":1,"columns":{"Area":[[{"named":"Ann"},"Town"],[{"named":"Bob"},"Village"]]}}
