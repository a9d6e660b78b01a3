// The files in a course's folder.
import io
import ./collection { Sentence }

pub data Failure { message: LogLine }

pub fn read_collection(folder: Path) -> List<Sentence> {
  text = io.read_text("{folder}/sentences.csv") catch e {
    hint: LogLine = if e.reason is :not_utf8 {
      ". Save it as CSV UTF-8, to keep its macrons"
    } else {
      ""
    }

    fail Failure { message: "can't read the collection: {e}{hint}" }
  }

  collection.parse(text) catch e { fail Failure { message: "sentences.csv: {e}" } }
}
