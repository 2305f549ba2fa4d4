expect stems("Buses cancelled, prices WAITING") == stems("bus cancel priced wait")
expect stems("The driver’s bodies, cafés") == stems("drivers body cafe")
expect stems("It isn’t what I'd have, is it?").is_empty()
expect stems("\u{301}").is_empty()
expect stems("far") != stems("fares")

const families = """
  run runs running, sit sits sitting, tap taps tapped tapping, tape tapes taped, stop stopped,
  ride rides riding, time times timed timing, use uses used using, case cases, age ages aged,
  car cars, care cares cared caring, hop hopped, hope hoped hoping, tie ties, fee fees,
  try tries tried trying, worry worries worried worrying, pay pays paying, fix fixes fixed,
  speed speeds speeding, need needs needed, agree agrees agreed, see sees seeing, eat eating,
  miss misses missed, call calls called, add adds added, ask asked asking, queue queues queued,
  bus buses, gas gases, bonus bonuses, house houses housing, class classes, close closed closely,
  crash crashes crashed, cancel cancelled canceled, late lately, bad badly, safe safely
  """

test "two words have one stem just when they're regular forms of one word" {
  var forms = List<(Int, Text)>()
  for number, family in families.split(',').list() {
    for word in family.words() { forms.push((number, word)) }
  }

  (family, word) = forms[each(0..forms.size)]
  expect forms.filter(it => stem_of(it.1) == stem_of(word)) == forms.filter(it => it.0 == family)
}

test "an ending never takes the whole word with it, in any script" (start: Text) {
  for ending in ["s", "ed", "ing", "ly"] { expect not stems("{start}{ending}").has("") }
}
