// Copies records whose names are bytes. Their errors have no messages, so it words its own.
import treestream { Action, Branch, Decision, Error, Event, Node, Rewriter, Step, TooLarge }

type Name = List<u8>

fn whole(_node: Node<Name, Int>) -> Decision<Name, Int> { :after_branch(keep) }

fn keep(_node: Node<Name, Int>, _branch: Branch<Name, Int>) -> Action<Name> { :keep }

fn message(error: Error<List<u8>>) -> Text {
  match error {
    :stray_close => "a stray close"
    :unclosed(count) => "{count} left open"
    :too_large(TooLarge { path, limit }) => "{path_text(path)} outgrew the limit of {limit}"
  }
}

fn path_text(path: [Step<List<u8>>]) -> Text {
  path.map(step => "/{step.name.utf8_lossy()}[{step.position}]").join("")
}

fn write(out: [Event<Name, Int>]) {
  for event in out {
    match event {
      :open(name) => Console.print("{name.utf8_lossy()}(")
      :leaf(name, value) => Console.print("{name.utf8_lossy()}={value}")
      :close => Console.print(")")
    }
  }
}

fn copy_records(chunks: [List<Event<Name, Int>>]) {
  var rewriter = Rewriter<Name, Int>.new(whole, buffer_limit: 1)
  for chunk in chunks {
    var out = List<Event<Name, Int>>()
    rewriter.push_all(chunk, edit out) catch error {
      write(out)  // What came before the failure is still good.
      fail error
    }

    write(out)
  }

  rewriter.finish()
}

// The second record is too large.
const sample: List<List<Event<Name, Int>>> = [
  [:open("item"), :leaf("a", 1), :close, :open("item")],
  [:leaf("a", 2), :leaf("b", 3), :close],
]

fn main() -> u8 {
  copy_records(sample) catch error {
    Log.line("{message(error)}")
    return 1
  }

  0
}
