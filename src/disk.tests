import system { FsError }

fn read(problem: FsError?) -> Int {
  if problem is some(reason) { fail io.error("pages", reason) }
  7
}

test "a failing disk's error is always a refused read" {
  expect attempt(() => read(none)) is :answered(7)
  expect attempt_or_fail(() => read(none)) is :answered(7)
  expect attempt(() => read(:other)) is :refused(_)
  expect attempt_or_fail(() => read(:other)) is :refused(_)
}

test "any other error is passed on where a whole file is judged" {
  reason = each(FsError.denied, :busy, :is_folder)
  expect attempt(() => read(reason)) is :refused(_)
  expect attempt_or_fail(() => read(reason)) fails io.Error { .. }
}
