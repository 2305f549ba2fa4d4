import csv
import ../fixtures { invent, small_study, study_of, study_quoting, values_in }

expect counts_csv(small_study()).lines()[1..]
  == [`Delays,2,3,"Incomplete, 1 to consider",`, "Cost,1,3,Complete,"]

expect matrix_csv(small_study())
  == "\u{feff}Respondent,Cost,Delays\r\nAnn,1,\r\nBo,0,1\r\nCy,0,1\r\n"

test "a respondent gets no 0 while one of their answers is unread" {
  var study = study_of([("Ann", "Fine"), ("Ann", "Dear")])
  _ = invent(edit study, "Cost")
  study.finish(0)
  expect matrix_csv(study).lines()[1] == "Ann,"
}

test "the tables that have no quotations put an apostrophe before a formula" {
  study = study_quoting(["=A1", "@B2", "Why?", "Late"])
  expect csv.rows(counts_csv(study), ',')[1] == ["'=A1", "1", "1", "Complete", ""]
  expect csv.rows(matrix_csv(study), ',') == [["Respondent", "'=A1"], ["'@B2", "1"]]
}

test "the respondent table has each column to compare by, blank where it's not given" {
  var study = small_study()
  study.add_values(values_in("Area", [("Ann", "Town"), ("Bo", "Not given")]))
  study.add_values(values_in("@Age", [("Cy", "=1+1")]))
  expect csv.rows(matrix_csv(study), ',') == [
    ["Respondent", "Area", "'@Age", "Cost", "Delays"],
    ["Ann", "Town", "", "1", ""],
    ["Bo", "", "", "0", "1"],
    ["Cy", "", "'=1+1", "0", "1"],
  ]
}
