import random

// Each letter is a difference. A capital is an unrecognized name.
fn machine(letters: Str) -> Set<Difference> {
  Set.of(letters.char_list().map(letter => {
    software.extra(software.Software { name: "{letter}", is_recognized: letter is 'a'..='z' })
  }))
}

// Makes so many machines of each kind.
fn fleet(kinds: [(Int, Str)]) -> List<Set<Difference>> {
  kinds.flat_map(((count, letters)) => List.filled(count, machine(letters)))
}

fn letters_of(differences: [Difference]) -> Text {
  differences.map(difference => difference.software.name).join("")
}

// Gives each group's differences, and how many members it has.
fn outline(kinds: [(Int, Str)], min_machines: MinMachines = 3) -> List<Text> {
  find(fleet(kinds), min_machines)
    .map(group => { "{letters_of(group.differences)} {group.members.size}" })
}

test "no differences make no groups" {
  expect outline([]).is_empty()
  expect outline([(5, "")]).is_empty()
}

test "a set has to repeat on enough machines" {
  expect outline([(3, "ab"), (2, "xy")]) == ["ab 3"]
  expect outline([(3, "ab"), (2, "xy")], min_machines: 2) == ["ab 3", "xy 2"]
  expect outline([(3, "ab")]) == ["ab 3"]
}

test "a machine with two histories is in both groups" {
  expect outline([(10, "abc"), (4, "abcxy"), (6, "xy"), (20, "")]) == ["abc 14", "xy 10"]
}

test "one difference can be part of several histories" {
  expect outline([(7, "ab"), (6, "ac"), (5, "ad"), (40, "")]) == ["ab 7", "ac 6", "ad 5"]
}

test "two old versions in place of two new ones are four histories" {
  expect outline([(10, "ax"), (10, "ay"), (10, "bx"), (10, "by"), (3000, "")])
    == ["ax 10", "ay 10", "bx 10", "by 10"]
}

test "a difference that's almost everywhere isn't drawn into another history" {
  expect outline([(60, "abz"), (40, "z")]) == ["ab 60", "z 100"]
  expect outline([(18, "abz"), (2, "ab"), (72, "z"), (8, "")]) == ["z 90", "ab 20"]
}

test "a rare difference only draws in a commoner one if it's on a tenth of that one's machines" {
  expect outline([(4, "az"), (36, "z"), (960, "")]) == ["z 36", "az 4"]
  expect outline([(4, "az"), (37, "z"), (959, "")]) == ["z 41"]
}

test "a machine with three quarters of a group joins it, for just what it has" {
  [group] = find(fleet([(8, "abcd"), (1, "abd"), (1, "ab"), (20, "")]), 3) else panic("one group")
  expect letters_of(group.differences) == "abcd"
  expect group.members.size == 9 and letters_of(group.members[8].shares) == "abd"
}

test "a lone difference has to be on one machine in a hundred, or on 25" {
  expect outline([(10, "a"), (9, "b"), (3, "xy"), (978, "")]) == ["a 10", "xy 3"]
  expect outline([(25, "a"), (24, "b"), (3, "xy"), (4948, "")]) == ["a 25", "xy 3"]
  expect outline([(900, "a"), (1, "b"), (99_099, "")]) == ["a 900"]
}

test "machines that have a difference in another group don't count toward the 25" {
  expect outline([(20, "ab"), (24, "a"), (5000, "")]) == ["ab 20"]
  expect outline([(20, "ab"), (25, "a"), (5000, "")]) == ["ab 20", "a 25"]
}

test "what machines have beside a common difference stays unexplained" {
  expect outline([(2, "abz"), (2, "ab"), (10, "a"), (10, "b"), (23, "z"), (5000, "")]) == ["z 25"]
}

test "planted histories are found whole, among overlaps and noise" {
  var rng = random.new(u64(each(0..10))), machines = List<Set<Difference>>()
  for index in 0..1000 {
    var letters = ""
    for (history, percent) in [("abcdefghijkl", 10), ("mnop", 20), ("qr", 15), ("z", 60)] {
      if rng.below(100) >= percent { continue }
      for letter in history.chars {
        if rng.below(100) > 0 { letters.push_char(letter) }
      }
    }

    var differences = machine(letters)
    if rng.below(10) == 0 {
      differences.add(software.extra(software.unrecognized("{index}")))
    }

    machines.push(differences)
  }

  expect find(machines, 3).map(group => letters_of(group.differences)).sorted()
    == ["abcdefghijkl", "mnop", "qr", "z"]
}

type Letter = a | b | c | d | e | f
type Copies = Int where 1 <= it <= 5

test "groups are well formed, and explain a difference at most once" (
  kinds: List<(Copies, List<Letter>)>,
) {
  var left = kinds.flat_map(((count, letters)) => {
    List.filled(count, machine(letters.map(letter => letter.name).join("")))
  })

  groups = find(left, 3)
  expect find(left.map(each => Set.of(each.keys().reversed())), 3) == groups

  for group in groups {
    for difference in group.differences {
      sharing = group.members.count(member => member.shares.has(difference))
      expect sharing >= 3 and 2 * sharing > group.members.size
    }

    for member in group.members {
      expect 4 * member.shares.size >= 3 * group.differences.size
      for difference in member.shares {
        was_there = left[member.machine].swap_remove(difference)
        expect was_there and group.differences.has(difference)
      }
    }
  }
}

// The fleet is so large that no difference is widespread enough to be a group by itself.
test "a set that's on enough machines doesn't leave them unusual, whatever it overlaps" (
  seed: u64,
) {
  var rng = random.new(seed)
  kinds = List.filled_by(1 + rng.below(6), _ => {
    var letters = "abcde".char_list()
    rng.shuffle(edit letters)
    (3 + rng.below(2), letters[..2 + rng.below(2)].map(letter => "{letter}").join(""))
  })

  var left = kinds.flat_map(((count, letters)) => List.filled(count, machine(letters)))
  for group in find(left + fleet([(2500, "")]), 3) {
    for member in group.members {
      left[member.machine].retain(each => not member.shares.has(each))
    }
  }

  expect left.filter(each => each.size >= 2).map(each => letters_of(each.keys())) == []
}

test "rare differences that only happen to meet aren't a group" {
  expect outline([(3, "ab"), (40, "a"), (40, "b"), (5000, "")]) == ["a 43", "b 43"]
  expect outline([(2, "ab"), (22, "a"), (22, "b"), (5000, "")], min_machines: 2).is_empty()
}

// No difference is on one machine in a hundred. Each of a, b, x and y is on at least 26.
test "a common difference is a group of all its machines, and breaks up no set" (seed: u64) {
  var rng = random.new(seed), expected = List<Text>()
  (paired, alone, min_machines) = (13 + rng.below(5), 22 + rng.below(8), 2 + rng.below(30))
  pairs = ["ax", "ay", "bx", "by"]
  if paired >= min_machines {
    expected += pairs.map(pair => "{pair} {paired}")
  } else if 2 * paired >= min_machines {
    expected += ["a", "b", "x", "y"].map(letter => "{letter} {2 * paired}")
  }

  if alone >= 25 and alone >= min_machines { expected.push("z {alone}") }

  kinds = pairs.map(pair => (paired, pair)) + [(alone, "z"), (3500, "")]
  expect outline(kinds, min_machines).sorted() == expected
}

test "unrecognized names alone need ten machines, whichever way their group was found" {
  expect outline([(9, "AB"), (10, "CD"), (3, "Ex"), (9, "F"), (10, "G")])
    == ["CD 10", "G 10", "Ex 3"]
  expect outline([(9, "AX"), (9, "AY"), (10, "BX"), (10, "BY"), (3000, "")]) == ["BX 10", "BY 10"]
}

test "a name that dropped groups leave on 25 machines is a group, but not on 24" {
  expect outline([(8, "AB"), (8, "AC"), (8, "AD"), (3000, "")]).is_empty()
  expect outline([(9, "AB"), (8, "AC"), (8, "AD"), (3000, "")]) == ["A 25"]
  expect outline([(9, "AB"), (15, "A"), (3000, "")]).is_empty()
  expect outline([(9, "AB"), (16, "A"), (3000, "")]) == ["A 25"]
}

test "what a dropped group held joins no group that was already there" {
  expect outline([(9, "AB"), (25, "A"), (3000, "")]) == ["A 25"]
  expect outline([(9, "AB"), (9, "AC"), (9, "AD"), (25, "A"), (3000, "")]) == ["A 27", "A 25"]
  expect outline([(9, "AB"), (9, "AC"), (9, "AD"), (27, "z"), (3000, "")]) == ["z 27", "A 27"]
}

fn as_cataloged(difference: Difference) -> Difference {
  software.extra(software.product(difference.software.name))
}

// A group as its letters, and each member's machine and letters.
data Sketch { letters: Text, members: List<(Int, Text)> }

fn Sketch.new(group: Group) -> Sketch {
  members = group.members.map(member => (member.machine, letters_of(member.shares)))
  Sketch { letters: letters_of(group.differences), members }
}

// Choosing never asks whether a name is recognized. So with every name cataloged, `find` gives the
// groups from before any is dropped. This returns those that stay, and those made for what's left.
fn model(machines: [Set<Difference>], min_machines: MinMachines) -> (List<Sketch>, List<Sketch>) {
  cataloged = machines.map(each => Set.of(each.map(difference => as_cataloged(difference))))
  kept = find(cataloged, min_machines).map(group => Sketch(group)).filter(group => {
    group.members.size >= 10 or group.letters != group.letters.upper_ascii()
  })

  var left = Map<Text, Set<Int>>()
  for at, differences in machines {
    for each in differences { left.get_or_insert(each.software.name, Set()).add(at) }
  }

  for group in kept {
    for (at, letters) in group.members {
      for letter in letters.chars { left["{letter}"].swap_remove(at) }
    }
  }

  still_common = left.filter((_, holding) => holding.size >= 25 and holding.size >= min_machines)
  made = still_common.keys().sorted().map(letters => {
    Sketch { letters, members: left[letters].keys().sorted().map(at => (at, letters)) }
  })

  (kept, made)
}

// Most kinds have an A, so that several dropped groups can share it.
fn draw_fleet(edit rng: random.Rng) -> List<Set<Difference>> {
  kinds = List.filled_by(rng.below(9), _ => {
    var letters = if rng.below(4) > 0 { "A" } else { "" }
    for _ in 0..rng.below(4) { letters.push("BCDEFGHIxy"[rng.below(10)]) }
    (if rng.below(8) == 0 { 1 + rng.below(30) } else { 6 + rng.below(6) }, letters)
  })

  var machines = kinds.flat_map(((count, letters)) => List.filled(count, machine(letters)))
  rng.shuffle(edit machines)
  machines + fleet([([0, 100, 3000][rng.below(3)], "")])
}

test "just the small groups of unrecognized names go, and the rest stay as they were" (seed: u64) {
  var rng = random.new(seed)
  (machines, min_machines) = (draw_fleet(edit rng), [2, 3, 3, 8, 26][rng.below(5)])
  (kept, made) = model(machines, min_machines)
  groups = find(machines, min_machines)
  found = groups.map(group => Sketch(group))
  expect found.filter(group => not made.has(group)) == kept
  expect found.filter(group => made.has(group)).sorted_by(group => group.letters) == made
  expect groups.map(group => -group.explained()).is_sorted()
}

test "drawn fleets often leave a name on 25 machines when groups are dropped" {
  var rng = random.new(1)
  models = List.filled_by(100, _ => model(draw_fleet(edit rng), 3))
  expect models.count(((_, made)) => not made.is_empty()) >= 5
}
