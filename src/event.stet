// What's saved in an applicant's history.
import ../share/stage { Decision }
import ../share/year_entry { Part }
import ./plan { Ending }

pub type Comment = Text
  where not it.is_blank() and it.char_count() <= 2_000, "Write a comment of up to 2,000 characters."

// `pledged` has the whole of the new pledge, so it's empty for one that was withdrawn.
//
// `released` and `released_rest` are the same deed, and `released` is one that kept no year.
// Histories were saved with it before a release could keep any, and they're never rewritten, so the
// kept years were given a case of their own.
pub type Event =
  | entered
  | renamed(old_name: Text, new_name: Text)
  | costed(parts: List<Part>)
  | pledged(parts: List<Part>)
  | moved_here(from_id: Text, parts: List<Part>)
  | moved_away(to_id: Text, parts: List<Part>)
  | released(professor_id: Text)
  | released_rest(professor_id: Text, kept_years: List<Int>)
  | decided(Decision)
  | commented(Comment)
  | said_no(from_id: Text)
  | took_back_no(from_id: Text)
  | proposed(professor_ids: List<Text>, parts: List<Part>)
  | agreed
  | withdrew_agreement
  | plan_moved_here(professor_id: Text, from_id: Text, parts: List<Part>)
  | plan_moved_away(professor_id: Text, to_id: Text, parts: List<Part>)
  | plan_ended(Ending)

pub data Entry { at: Moment, author_id: Text, event: Event }
