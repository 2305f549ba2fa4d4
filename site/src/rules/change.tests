// Compares the study with a plain model, which keeps one mark for each answer and theme.
import ./answer { Side }
import ./fixtures { study_of }
import ./project { read_project, write_project }

type Pick = Int where 0 <= it < 4
type Mark = unknown | no | yes

type Step =
  | finish(at: Pick, skips_repeats: Bool)
  | invent(at: Pick)
  | tag(at: Pick, theme: Pick)
  | tag_with_repeats(at: Pick, theme: Pick)
  | untag(at: Pick, theme: Pick)
  | rule_out(at: Pick, theme: Pick)
  | reword(theme: Pick, asks_again: Bool)
  | merge(from: Pick, into: Pick, asks_again: Bool)
  | split(theme: Pick, sides: [Side; 4])
  | remove(theme: Pick)
  | remove_answer(at: Pick)

// Here and in a Step, an answer keeps the number that it began with.
type Model {
  texts: List<Text>,
  kept: List<Int> = [0, 1, 2, 3],
  read_in_order: List<Int> = [],
  marks: Map<Int, [Mark; 4]> = Map(),
  places: List<Int> = [],
}

const span = Span { start: 0, end: 1 }

// Answers with the same letter repeat each other, whether or not it's a capital.
type Letter = Int where 0 <= it < 6
const letters = ["a", "A", "a", "b", "B", "c"]

fn Model.add(edit self, marks: [Mark; 4]) {
  @marks[@places.size] = marks
  @places.push(min(@read_in_order.size + 1, @kept.size))
}

fn Model.lose_noes(edit self, id: Int) {
  for edit mark in @marks[id] {
    if mark == :no { mark = :unknown }
  }
}

table merged(first: Mark, second: Mark) -> Mark {
  :yes | _    => :yes
  _    | :yes => :yes
  :no  | :no  => :no
  _    | _    => :unknown
}

fn Model.are_alike(self, one: Int, other: Int) -> Bool {
  @texts[one].lower_ascii() == @texts[other].lower_ascii()
}

fn Model.pass_over_repeats(edit self) {
  while @kept.first_where(at => not @read_in_order.has(at)) is some(next) {
    if @marks.any((_, marks) => marks[next] == :yes) { return }
    source = @read_in_order.first_where(at => @are_alike(at, next)) else return
    for id in @marks.keys() { @marks[id][next] = @marks[id][source] }
    @read_in_order.push(next)
  }
}

fn Model.follow(edit self, step: Step) {
  match step {
    :finish(at, skips_repeats) => if @kept.has(at) and not @read_in_order.has(at) {
      @read_in_order.push(at)
      for id in @marks.keys() {
        if @marks[id][at] == :unknown { @marks[id][at] = :no }
      }

      if skips_repeats { @pass_over_repeats() }
    }
    :invent(at) => {
      var marks = [Mark.unknown; 4]
      marks[at] = :yes
      @add(marks)
    }
    :tag(at, id) => if @marks.has(id) { @marks[id][at] = :yes }
    :tag_with_repeats(at, id) => if @marks.has(id) and @kept.has(at) {
      for other in @read_in_order {
        if @marks[id][other] == :unknown and @are_alike(at, other) { @marks[id][other] = :yes }
      }

      @marks[id][at] = :yes
    }
    :untag(at, id) => if @marks.has(id) and @marks[id][at] == :yes {
      @marks[id][at] = if @read_in_order.has(at) { :no } else { :unknown }
    }
    :rule_out(at, id) => if @marks.has(id)
        and @read_in_order.has(at)
        and @marks[id][at] == :unknown {
      @marks[id][at] = :no
    }
    :reword(id, asks_again) => if asks_again and @marks.has(id) { @lose_noes(id) }
    :merge(from, into, asks_again) => if from != into and @marks.has(from) and @marks.has(into) {
      for at in 0..4 {
        @marks[into][at] = merged(@marks[from][at], @marks[into][at])
      }

      @marks.swap_remove(from)
      @places[into] = min(@places[from], @places[into])
      if asks_again { @lose_noes(into) }
    }
    :split(id, sides) => if @marks.has(id) {
      var first = [Mark.unknown; 4], second = [Mark.unknown; 4]
      for at, mark in @marks[id] {
        if mark == :yes and sides[at] is :first | :both { first[at] = :yes }
        if mark == :yes and sides[at] is :second | :both { second[at] = :yes }
      }

      @marks[id] = first
      @add(second)
    }
    :remove(id) => _ = @marks.swap_remove(id)
    :remove_answer(at) => if @kept.size > 1 {
      @kept.retain(other => other != at)
      for edit place in @places {
        if @read_in_order[..place - 1].has(at) { place -= 1 }
        place = min(place, @kept.size)
      }

      @read_in_order.retain(other => other != at)
    }
  }
}

// An answer that has gone is given a position that the study doesn't have.
fn Model.position(self, at: Int) -> Int { @kept.find(at) else @kept.size }

fn Model.change_for(self, step: Step) -> Change {
  wording = Wording { name: "A theme" }
  match step {
    :finish(at, skips_repeats) => :finish(@position(at), skips_repeats)
    :invent(at) => :invent(wording, @position(at), span)
    :tag(at, id) => :tag(@position(at), Tag { theme: ThemeId(id), span })
    :tag_with_repeats(at, id) => :tag_with_repeats(@position(at), Tag { theme: ThemeId(id), span })
    :untag(at, id) => :untag(@position(at), Tag { theme: ThemeId(id), span })
    :rule_out(at, id) => :rule_out([@position(at)], ThemeId(id))
    :reword(id, asks_again) => :reword(ThemeId(id), wording, asks_again)
    :merge(from, into, asks_again) => :merge(ThemeId(from), ThemeId(into), wording, asks_again)
    :split(id, sides) => {
      var split = Split { first: wording, second: wording }
      for at, side in sides { split.sides.get_or_insert(@position(at), Map())[span] = side }
      :split(ThemeId(id), split)
    }
    :remove(id) => :remove(ThemeId(id))
    :remove_answer(at) => :remove_answer(@position(at))
  }
}

test "counts and queues match a plain model after every change" (
  steps: List<Step>,
  written: [Letter; 4],
) {
  rows = List.filled_by(4, at => (["Ann", "Bo", "Ann", "Cy"][at], letters[written[at]]))
  var study = study_of(rows), model = Model { texts: rows.map(row => row.1.text()) }
  opening: List<Step> = [:invent(0), :finish(0, false), :finish(1, false), :invent(2)]

  // The shorter opening leaves a longer run to pass over.
  for step in opening[..each(4, 1)] + steps {
    model.change_for(step).apply(edit study)
    model.follow(step)
    expect study.answers.map(it => it.text) == model.kept.map(at => rows[at].1.text())
    expect study.answers.map(it => it.turn)
      == model.kept.map(at => model.read_in_order.find(at).map(before => before + 1))
    expect study.themes.size == model.marks.size
    for id, marks in model.marks {
      counted = tally(study.answers, ThemeId(id))
      people = model.kept.filter(at => marks[at] == :yes).map(at => rows[at].0.text())
      expect counted.respondents == Set.of(people).size
      expect counted.is_complete() == model.kept.all(at => marks[at] != :unknown)
      expect counted.waiting == model.read_in_order.count(at => marks[at] == :unknown)
      expect study.themes[ThemeId(id)].turn == model.places[id]
    }
  }

  expect read_project(write_project(study)) == study
}
