import ./samples

test "a note that was misread keeps its citation until it's revised, even to the same words" {
  text = "Rashi on *Genesis* 1:1"
  var state = State { library: samples.tanakh() }
  (ann, now) = (samples.viewer("ann"), Moment.epoch())
  plain = NewNote { title: none, text: "Genesis 1:1", group: none, reply_to: none }
  :accepted(audience, misread) = review(state, ann, "Ann", now, plain) else panic("it's good")
  state.notes.put("a", Private(audience, Note { ..misread, text }))
  expect notes.one_note(state, ann, "a").subject == ["Genesis 1:1"]

  verdict = review_revision(state, ann, "a", now, Rewording { title: none, text, revision: 1 })
  :accepted(_, revised) = verdict else panic("it's good")
  shown = view_of(state, ann, "a", revised)
  expect shown.citations.map(it => it.reference) == ["Rashi on Genesis 1:1"]
  expect shown.subject == ["Rashi on Genesis 1:1"]
}
