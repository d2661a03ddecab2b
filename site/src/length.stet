// A length of time, which is kept on one line.
import ../../share/words

pub view Length(minutes: Int) { <span class="length">{words.length(minutes)}</span> }
