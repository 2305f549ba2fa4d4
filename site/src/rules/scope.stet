// Which answers the findings are about. Those that a scope has are "in view".
import ./answer { Answer }
import ./groups { Group }
import ./study { Study }

// She picks one group at a time, but a cell of a comparison can add one from another column.
pub data Scope { question: Text? = none, groups: List<Group> = [] }

pub fn Scope.is_whole(self) -> Bool { @question is none and @groups.is_empty() }

pub spec fn is_in_view(answer: Answer, scope: Scope, study: Study) -> Bool {
  (scope.question is none or scope.question == answer.question) and every group in scope.groups {
    match study.columns.get(group.column)?.get(answer.respondent) {
      some(value) => value == group.value
      none => group.value == "Not given"
    }
  }
}

pub fn Scope.has(self, answer: Answer, study: Study) -> Bool {
  claim result == is_in_view(answer, self, study)

  if @question is some(question) and question != answer.question { return false }
  @groups.all(group => study.value_of(answer.respondent, group.column) == group.value)
}

pub fn Scope.answers(self, study: Study) -> List<Answer> {
  claim result == study.answers.filter(answer => is_in_view(answer, self, study))

  study.answers.filter(answer => @has(answer, study))
}

// The same choices, less any whose question or group has gone from the study.
pub fn Scope.surviving(self, study: Study) -> Scope {
  Scope {
    question: if study.answers.any(answer => answer.question == @question) {
      @question
    } else {
      none
    },
    groups: @groups.filter(
      group => study.columns.has(group.column) and study.answers.any(answer => {
        study.value_of(answer.respondent, group.column) == group.value
      })
    ),
  }
}

// In the order of their first answers.
pub fn questions(study: Study) -> List<Text> {
  Set.of(study.answers.map(answer => answer.question)).keys()
}

pub fn question_label(question: Str) -> Text {
  if question.is_empty() { "No question" } else { question }
}

// One for each thing that's been chosen.
pub fn Scope.labels(self) -> List<Text> {
  groups = @groups.map(group => group.label())
  if @question is some(question) { [question_label(question)] + groups } else { groups }
}

// A title, with what was chosen after it.
pub fn with_choices(title: Str, labels: [Text]) -> Text {
  if labels.is_empty() { title } else { "{title} ({labels.join(", ")})" }
}
