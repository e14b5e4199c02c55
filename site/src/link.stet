// What an address says about a dam: which one it is, and the name of a homemade one.
import unicode
import ./choice { Choice }

pub const longest_name = 30

pub type Link { pub readonly choice: Choice, pub readonly name: Text }

// Only a homemade dam takes its name from a link.
pub fn Link.new(choice: Choice, name: Str = "") -> Link {
  claim result.choice == choice

  kept = name.first_chars(longest_name)
  Link {
    choice,
    name: if choice is :own(_) and not unicode.trim(kept).is_empty() { kept } else { "" },
  }
}

pub fn Link.title(self) -> Text {
  if @name.is_empty() { @choice.title() } else { copy @name }
}

pub fn Link.address(self) -> Href {
  key = @choice.key()
  if @name.is_empty() { "?dam={key}" } else { "?dam={key}&name={@name}" }
}
