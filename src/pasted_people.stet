// Tells whether a pasted row is someone who is already listed. Two people can share a name, so it
// takes a phone number or an address as well to be the same one.
import unicode
import ../share/phone
import ./staff { Details }

pub type Known {
  listed: Set<(Text, Text)> = Set(),  // each listed person's name and address

  // The addresses that go with each name and phone number, on the list or in an earlier row.
  addresses: Map<(Text, Text), Set<Text>> = Map(),
}

// A `namesake` may be a second person who gave the branch's number, or one with a new address.
pub type Likeness = new | same | namesake

pub fn Known.new(listed: [Details]) -> Known {
  var known = Known {}
  for details in listed { known.add(details, is_listed: true) }
  known
}

// Compares the next row with those who are known, and remembers it, even if it's to be skipped.
pub fn Known.meet(edit self, details: Details) -> Likeness {
  likeness = @compare(details)
  @add(details, is_listed: likeness is :new)
  likeness
}

fn Known.compare(self, details: Details) -> Likeness {
  name = unicode.name_key(details.name)
  if details.email is some(address) and @listed.has((name, "{address}")) { return :same }
  others = @addresses.get((name, phone.digits(details.phone))) else return :new
  address = details.email else return :same
  if others.any(other => other != "{address}") { :namesake } else { :same }
}

fn Known.add(edit self, details: Details, is_listed: Bool) {
  name = unicode.name_key(details.name)
  edit others = @addresses.get_or_insert((name, phone.digits(details.phone)), Set())
  address = details.email else return
  others.add("{address}")
  if is_listed { @listed.add((name, "{address}")) }
}
