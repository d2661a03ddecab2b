// What people may enter about the league, and how its teams are shown. A form shows the message
// that follows each `where`.

pub type TeamName = Text
  where not it.is_blank() and it.char_count() <= 30, "Enter a name of up to 30 characters."

pub type HouseholdName = Text
  where not it.is_blank() and it.char_count() <= 60, "Enter a name of up to 60 characters."

pub type ChildName = Text
  where not it.is_blank() and it.char_count() <= 60, "Enter a name of up to 60 characters."

// How many hours a team may reserve in one week.
pub type Allowance = Int where 0 <= it <= 20, "Choose from 0 to 20 hours."

pub type Color = purple | blue | teal | green | gold | orange | red | pink | gray

// How a team is shown wherever it's named.
pub data TeamTag { key id: Text, name: Text, color: Color }
