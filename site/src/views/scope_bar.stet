// The choices that narrow the findings, and compare them.
import ../narrowing
import ../rules/comparison { bases }
import ../rules/groups { Group, groups_in }
import ../rules/scope { Scope, question_label, questions }
import ../session

pub view ScopeBar() {
  <div class="row scope"><QuestionPicker/><GroupPicker/><BasisPicker/></div>
}

view QuestionPicker() {
  live offered = questions(session.study)

  <Picker
    label="Question"
    nothing="All questions"
    options={@offered.map(question => question_label(question))}
    chosen={@offered.find_where(question => question == narrowing.scope.question)}
    on.pick={narrowing.narrow(Scope { ..narrowing.scope, question: value.map(at => @offered[at]) })}
  />
}

view GroupPicker() {
  live singles: List<List<Group>> = session.study.columns.keys()
    .flat_map(column => groups_in(session.study, column))
    .map(group => [group])
  live offered = if narrowing.scope.groups.size > 1 {
    @singles + [narrowing.scope.groups]
  } else {
    @singles
  }

  <Picker
    label="Group"
    nothing="Everyone"
    options={@offered.map(groups => Scope { groups }.labels().join(", "))}
    chosen={@offered.find(narrowing.scope.groups)}
    on.pick={narrowing.narrow(Scope {
      ..narrowing.scope,
      groups: value.map(at => @offered[at]) else [],
    })}
  />
}

view BasisPicker() {
  live offered = bases(session.study)

  <Picker
    label="Compare by"
    nothing="Nothing"
    options={@offered.map(basis => basis.label())}
    chosen={@offered.find_where(basis => basis == narrowing.basis)}
    on.pick={narrowing.compare_by(value.map(at => @offered[at]))}
  />
}

// An option is known by its position, since a header or a value can be any text.
view Picker(label: Str, nothing: Str, options: [Text], chosen: Int?, on.pick: Int?) {
  <label>
    {label}
    <select value={chosen} on.change={on.pick(value)}>
      <option value="">{nothing}</option>
      for at, option in options key at { <option value={at}>{option}</option> }
    </select>
  </label>
}
