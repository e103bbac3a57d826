// Tests of `floorplan build`.
import server/scenarios { read_file, read_file_bytes, run_command, write_file }
import /src/main { expect_unchanged, file_built_from, hall, refusal, with_files, with_hall }
import /src/model
import /src/plan { Name }
import /src/plan_file
import /src/samples { doublings }

test "bad input is refused, and the output is left as it was" with scenarios {
  with_hall(() => {
    write_file("loop.txt", "symbol a\nplace b\nend\nsymbol b\nplace a\nend")
    write_file("typo.txt", "\nplace chiar")
    write_file("torn", "VENUEFP1 and no more")
    expect_unchanged(["hall", "new"], () => {
      expect run_command("build loop.txt -o hall")
        == refusal("loop.txt: the symbol 'a' contains itself: a > b > a")
      expect run_command("build typo.txt -o new")
        == refusal("typo.txt: line 2: there's no symbol named 'chiar'")
      expect run_command("build none -o hall") == refusal("none: no such file or folder")
      expect run_command("count hall.txt") == refusal("hall.txt: it isn't a floor plan file")
      expect run_command("count torn") == refusal("torn: it's damaged")
      expect run_command("build hall.txt").exit_code == 2
    })
  })
}

test "a plan that can't be counted isn't saved" with scenarios {
  with_hall(() => {
    write_file("huge.txt", "furniture peg 1x1\nplace s63\n{doublings("place peg", 63)}")
    expect run_command("build huge.txt -o huge")
      == refusal("something is placed more than 9,223,372,036,854,775,807 times")
    expect run_command("count huge") == refusal("huge: no such file or folder")
  })
}

test "only a plan is ever replaced" with scenarios {
  with_hall(() => {
    expect run_command("build hall.txt -o hall.txt")
      == refusal("hall.txt: it isn't a floor plan file, so it won't be replaced")
    expect read_file("hall.txt") == hall

    // An empty file holds nothing to lose.
    write_file("empty", "")
    expect run_command("build hall.txt -o empty").exit_code == 0
    expect read_file_bytes("empty") == read_file_bytes("hall")
  })
}

test "the empty output of a failed edit doesn't replace the plan" with scenarios {
  with_hall(() => {
    write_file("edited.txt", each("", "# The main hall\n\n   # place table\n"))
    expect_unchanged(["hall"], () => {
      expect run_command("build edited.txt -o hall")
        == refusal("edited.txt: the text is empty, so it won't replace hall")
    })
  })
}

// What `-o` may name.
type Target =
  | missing
  | empty_file
  | empty_plan
  | just_a_layer
  | just_a_symbol
  | full(model.Recipe)
  | damaged(is_empty: Bool, Damage)

type Damage = cut_short(Size) | changed_byte(Size) | added_byte(u8)

fn Target.contents(self) -> List<u8>? {
  match self {
    :missing => none
    :empty_file => List<u8>()
    :empty_plan => file_built_from("")
    :just_a_layer => file_built_from("layer rain")
    :just_a_symbol => file_built_from("symbol nook\nend")
    :full(recipe) => plan_file.encode(recipe.plan())
    :damaged(is_empty, damage) => {
      var file = file_built_from(if is_empty { "" } else { hall })

      // Without its signature, a file isn't taken for a plan at all.
      start = "VENUEFP1".size
      match damage {
        :cut_short(at) => file.truncate(start + at % (file.size - start))
        :changed_byte(at) => file[start + at % (file.size - start)] ^= 1
        :added_byte(byte) => file.push(byte)
      }

      file
    }
  }
}

// A line that says nothing.
type Filler = blank | spaces | comment(Name) | commented_out

fn Filler.line(self) -> Text {
  match self {
    :blank => ""
    :spaces => " \t "
    :comment(words) => "# {words}"
    :commented_out => "  #place table"
  }
}

test "any text replaces any plan, except that empty text never loses anything" (
  target: Target,
  fillers: List<Filler>,
  is_from_windows: Bool,
) with scenarios {
  content = each("", "layer late", "furniture stool round 300", "symbol nook\nend", hall)
  lines = fillers.map(filler => filler.line()) + [content]
  text = if is_from_windows { "\u{feff}" + lines.join("\r\n") } else { lines.join("\n") }
  with_files([], () => {
    write_file("new.txt", text)
    if target.contents() is some(file) { write_file("out", file) }
    outcome = run_command("build new.txt -o out")
    if content != "" or target is :missing | :empty_file | :empty_plan {
      expect outcome.exit_code == 0 and read_file_bytes("out") == file_built_from(content)
    } else {
      expect outcome == refusal("new.txt: the text is empty, so it won't replace out")
      expect read_file_bytes("out") == target.contents()
    }
  })
}
