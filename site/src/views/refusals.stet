// Why a greeting can't be played in a sky, in the player's words.
import unicode
import ../rules/lettering
import ../rules/level { Refusal }

pub fn explain(refusal: Refusal) -> Text {
  match refusal {
    :misprint(:blank) => "Waiting for a greeting"
    :misprint(:unknown_letter(letter)) => "The cloud folk can’t write {name(letter)}"
    :misprint(:too_many_characters(count)) =>
      "It has {count} characters, and the most is {lettering.most_characters}"
    :no_room => "Too long for this sky, even on three lines"
    :too_wide([word]) => "{word} is too wide for this sky"
    :too_wide(words) => "{words.join(" and ")} are each too wide for this sky"
    :outside_sky => "It would have to start outside the sky"
    :torn_apart => "This wind would tear it apart"
  }
}

// One that wouldn't show between quotes goes by its number.
fn name(letter: Char) -> Text {
  is_unseen = not unicode.is_printable(letter) or unicode.is_default_ignorable(letter)
  if is_unseen or unicode.mark_category(letter) is not none {
    "U+{Int(letter).hex(4).upper_ascii()}"
  } else {
    "“{letter}”"
  }
}
