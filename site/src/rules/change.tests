// Compares the study with a plain model, which keeps one mark for each answer and theme.
import ./answer { Side }
import ./fixtures { study_of }
import ./project { read_project, write_project }

type Pick = Int where 0 <= it < 4
type Mark = unknown | no | yes

type Step =
  | finish(at: Pick)
  | invent(at: Pick)
  | tag(at: Pick, theme: Pick)
  | untag(at: Pick, theme: Pick)
  | rule_out(at: Pick, theme: Pick)
  | reword(theme: Pick, asks_again: Bool)
  | merge(from: Pick, into: Pick, asks_again: Bool)
  | split(theme: Pick, sides: [Side; 4])
  | remove(theme: Pick)

type Model { is_read: [Bool; 4] = [false; 4], marks: Map<Int, [Mark; 4]> = Map(), next: Int = 0 }

const span = Span { start: 0, end: 1 }

fn Model.add(edit self, marks: [Mark; 4]) {
  @marks[@next] = marks
  @next += 1
}

fn Model.lose_noes(edit self, id: Int) {
  for edit mark in @marks[id] {
    if mark == :no { mark = :unknown }
  }
}

table merged(first: Mark, second: Mark) -> Mark {
  :yes | _    => :yes
  _    | :yes => :yes
  :no  | :no  => :no
  _    | _    => :unknown
}

fn Model.follow(edit self, step: Step) {
  match step {
    :finish(at) => if not @is_read[at] {
      @is_read[at] = true
      for id in @marks.keys() {
        if @marks[id][at] == :unknown { @marks[id][at] = :no }
      }
    }
    :invent(at) => {
      var marks = [Mark.unknown; 4]
      marks[at] = :yes
      @add(marks)
    }
    :tag(at, id) => if @marks.has(id) { @marks[id][at] = :yes }
    :untag(at, id) => if @marks.has(id) and @marks[id][at] == :yes {
      @marks[id][at] = if @is_read[at] { :no } else { :unknown }
    }
    :rule_out(at, id) => if @marks.has(id) and @is_read[at] and @marks[id][at] == :unknown {
      @marks[id][at] = :no
    }
    :reword(id, asks_again) => if asks_again and @marks.has(id) { @lose_noes(id) }
    :merge(from, into, asks_again) => if from != into and @marks.has(from) and @marks.has(into) {
      for at in 0..4 {
        @marks[into][at] = merged(@marks[from][at], @marks[into][at])
      }

      @marks.swap_remove(from)
      if asks_again { @lose_noes(into) }
    }
    :split(id, sides) => if @marks.has(id) {
      var first = [Mark.unknown; 4], second = [Mark.unknown; 4]
      for at, mark in @marks[id] {
        if mark == :yes and sides[at] is :first | :both { first[at] = :yes }
        if mark == :yes and sides[at] is :second | :both { second[at] = :yes }
      }

      @marks[id] = first
      @add(second)
    }
    :remove(id) => _ = @marks.swap_remove(id)
  }
}

fn change_for(step: Step) -> Change {
  wording = Wording { name: "A theme" }
  match step {
    :finish(at) => :finish(at)
    :invent(at) => :invent(wording, at, span)
    :tag(at, id) => :tag(at, Tag { theme: ThemeId(id), span })
    :untag(at, id) => :untag(at, Tag { theme: ThemeId(id), span })
    :rule_out(at, id) => :rule_out([at], ThemeId(id))
    :reword(id, asks_again) => :reword(ThemeId(id), wording, asks_again)
    :merge(from, into, asks_again) => :merge(ThemeId(from), ThemeId(into), wording, asks_again)
    :split(id, sides) => {
      var split = Split { first: wording, second: wording }
      for at, side in sides { split.sides.get_or_insert(at, Map())[span] = side }
      :split(ThemeId(id), split)
    }
    :remove(id) => :remove(ThemeId(id))
  }
}

test "counts and queues match a plain model after every change" (steps: List<Step>) {
  var study = study_of([("Ann", "a"), ("Bo", "b"), ("Ann", "c"), ("Cy", "d")]), model = Model {}
  opening: List<Step> = [:invent(0), :finish(0), :finish(1), :invent(2)]
  for step in opening + steps {
    change_for(step).apply(edit study)
    model.follow(step)
    expect study.themes.size == model.marks.size
    for id, marks in model.marks {
      counted = tally(study.answers, ThemeId(id))
      people = [marks[0] == :yes or marks[2] == :yes, marks[1] == :yes, marks[3] == :yes]
      expect counted.respondents == people.count(said_it => said_it)
      expect counted.is_complete() == not marks.has(:unknown)
      expect counted.waiting
        == [0, 1, 2, 3].count(at => model.is_read[at] and marks[at] == :unknown)
    }
  }

  expect read_project(write_project(study)) == study
}
