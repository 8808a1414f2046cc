// Writes the output, and can leave out the containers that end up empty.
import ./balance { has_no_stray_close, net_opens }
import ./events { Event }
import ./meaning { Output, opens }

pub type Emitter<Name: Owned + Copy, Value: Owned> {
  omit_empty: Bool,

  // The innermost open containers, if no leaf has come inside them yet. The first leaf releases
  // them all, and one that closes before then is never written.
  pub readonly withheld: List<Name> = [],
}

pub fn Emitter.new(omit_empty: Bool) -> Emitter<Name, Value> { Emitter { omit_empty } }

pub fn Emitter.open(edit self, take name: Name, edit out: List<Event<Name, Value>>) {
  claim identical(@output(out), (old self).output(old out).open(name))
  claim @net_opens(out) == (old self).net_opens(old out) + 1
  claim every start: Int {
    if has_no_stray_close(old out, start) { has_no_stray_close(out, start) }
  }

  if @omit_empty { @withheld.push(name) } else { out.push(:open(name)) }
}

pub fn Emitter.leaf(
  edit self,
  take name: Name,
  take value: Value,
  edit out: List<Event<Name, Value>>,
) {
  claim identical(@output(out), (old self).output(old out).leaf(name, value))
  claim @net_opens(out) == (old self).net_opens(old out)
  claim every start: Int {
    if has_no_stray_close(old out, start) { has_no_stray_close(out, start) }
  }

  for released, container in take @withheld.take() {
    invariant net_opens(out) == net_opens(old out) + released
    invariant identical(out, old out + opens<Name, Value>((old @withheld)[..released]))

    out.push(:open(container))
  }

  out.push(:leaf(name, value))
}

pub fn Emitter.close(edit self, edit out: List<Event<Name, Value>>) {
  claim identical(@output(out), (old self).output(old out).close())
  claim @net_opens(out) == (old self).net_opens(old out) - 1
  claim every start: Int {
    if has_no_stray_close(old out, start) and start + @net_opens(out) >= 0 {
      has_no_stray_close(out, start)
    }
  }

  if @withheld.pop() is none { out.push(:close) }
}

// What `out` would leave open, if nothing were withheld.
pub spec fn Emitter.net_opens(self, out: [Event<Name, Value>]) -> Int {
  net_opens(out) + @withheld.size
}

pub spec fn Emitter.output(self, out: [Event<Name, Value>]) -> Output<Name, Value> {
  Output { omit_empty: @omit_empty, written: out, withheld: @withheld }
}

// Lists every field. Count a new one in `Walker.entries_held` before you add it here.
pub spec fn Emitter.holds_nothing_else(self) -> Bool {
  identical(self, Emitter<Name, Value> { omit_empty: @omit_empty, withheld: @withheld })
}
