// Why a change or a file was turned down, in words for the person who asked.
import ./details { Detail }
import ./field { Year }

// Whoever finds the fault gives the reason, and whoever knows what was entered gives the subject.
pub data Refusal { reason: Text, subject: Subject? = none }

// What was entered. `field` is a field's title, and a `block` is several cells of Fields. A paste
// or Delete is `unnamed` if the grid's own reason names its cell.
pub type Subject =
  | yield(field: Text, year: Year)
  | detail(field: Text, detail: Detail)
  | block
  | unnamed

pub fn Subject.title(self) -> Text {
  match self {
    :yield(field, year) => "{field}’s yield in {year}"
    :detail(field, :land) => "{field}’s Land"
    :detail(field, detail) => "{field}’s {detail.name}"
    :block => "That block"
    :unnamed => "That"
  }
}

pub fn Refusal.notice(self) -> Text {
  subject = @subject else return @reason
  verb = if subject is :detail(_, :acres) { "were" } else { "was" }
  "{subject.title()} {verb} refused. {@reason}"
}
