// The state of the interface, and what a teacher can do to it. Nothing here draws or uses a file.
import ./collection { Sentence }

pub data App { sentences: Frozen<List<Sentence>>, selected: Size = 0 }
