// Commands that run at the same time.
import server/scenarios { check_concurrent }
import ../main { flip_bit, lose_pages, with_catalog, with_four_leaves }

table Concurrent | arguments: Str {
  put            | "db put M31 barred"
  append         | "db append M31 s"
  delete         | "db delete M87"
  scan           | "db scan"
  compact        | "db compact"
  scrub          | "db scrub"
  drill          | "db drill --rounds 1 --seed 1"
}

test "two commands that meet a bad page at once act as if one ran after the other" (
  first: Concurrent,
  second: Concurrent,
) with scenarios {
  with_catalog(() => {
    flip_bit("pages", 100)
    check_concurrent(first.arguments, second.arguments, reads: ["db scan"])
  })
}

test "two appends at once act as if one ran after the other" with scenarios {
  key = each("M31", "M1")
  with_catalog(() => {
    check_concurrent("db append {key} first", "db append {key} second", reads: ["db scan"])
  })
}

test "a salvage and another command act as if one ran after the other" with scenarios {
  other = each("salvage", "put M33 spiral", "get M31", "gaps --clear", "scan --unchecked")
  with_four_leaves(() => {
    lose_pages([0, 2])
    check_concurrent("db salvage", "db {other}", reads: ["db scan", "db gaps"])
  })
}
