// Writes the output, and can leave out the containers that end up empty.
import ./events { Event }

pub type Emitter<Name: Owned, Value: Owned> {
  omit_empty: Bool,

  // The innermost open containers, if no leaf has come inside them yet. The first leaf releases
  // them all, and one that closes before then is never written.
  withheld: List<Name> = [],
}

pub fn Emitter.new(omit_empty: Bool) -> Emitter<Name, Value> { Emitter { omit_empty } }

pub fn Emitter.open(edit self, take name: Name, edit out: List<Event<Name, Value>>) {
  if @omit_empty { @withheld.push(name) } else { out.push(:open(name)) }
}

pub fn Emitter.leaf(
  edit self,
  take name: Name,
  take value: Value,
  edit out: List<Event<Name, Value>>,
) {
  for container in take @withheld.take() { out.push(:open(container)) }
  out.push(:leaf(name, value))
}

pub fn Emitter.close(edit self, edit out: List<Event<Name, Value>>) {
  if @withheld.pop() is none { out.push(:close) }
}
