import ../rules/tire { Tire }
import ./words

// Goes beside a tag, and is nothing for any other tire.
pub view ReadAs(tire: Tire) {
  if tire.read_as is some(kept) { <span class="read-as">" {words.read_as(kept)}"</span> }
}
