// What she has typed over a theme's wording in a dialog. A field is none until she touches it, so
// that it follows whatever another tab stores meanwhile.
import unicode
import ./study { Wording }

pub data Draft { name: Text? = none, note: Text? = none }

pub fn Draft.over(self, stored: Wording) -> Wording {
  claim @name is not none or result.name == stored.name
  claim @note is not none or result.note == stored.note

  Wording {
    name: if @name is some(typed) { unicode.trim(typed) } else { stored.name },
    note: if @note is some(typed) { unicode.trim(typed) } else { stored.note },
  }
}
