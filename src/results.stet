// What's printed at the end: a line for each wheel that was handed in.
import ./app { App }

pub fn lines(app: App) -> List<Text> {
  app.cards.entry_list().sorted_by(entry => entry.key.sort_key()).map(entry => {
    (card, work) = (entry.value, entry.value.work)
    "{entry.key.label()}: {card.grade_title()}, turns {work.turns}, hints {work.hints}"
  })
}
