// The closing notes that want this person's attention.
import icons { Icon }
import ../../src/reading { News }

// Any more would push the room off the screen. The rest appear as these are read.
const most_shown = 3

pub view Notices(news: News) {
  if news.notes_to_rule_on > 0 or not news.unread_notes.is_empty() {
    <ul class="card notices" aria-label="For your attention">
      if news.notes_to_rule_on > 0 {
        <li>
          <Icon name={icons.scale}/>
          <a href="/history?shelf=disputed">
            "{news.notes_to_rule_on.with_noun("disputed note is", "disputed notes are")} waiting for a moderator."
          </a>
        </li>
      }
      for note in news.unread_notes[..min(most_shown, news.unread_notes.size)] {
        <li>
          <Icon name={icons.book_open}/>
          <a href="/threads/{note.id}">
            if note.has_ruling {
              "The note for “{note.title}” has a new ruling."
            } else {
              "“{note.title}” has been closed. Is its note fair?"
            }
          </a>
        </li>
      }
    </ul>
  }
}
