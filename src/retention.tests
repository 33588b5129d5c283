import ./testing/samples { release, start_time }

test "a release is kept until an hour after the last index that names it" {
  var retention = Retention {}
  expect retention.issue(1, [release("a"), release("b")], start_time).expires == start_time + 24h
  _ = retention.issue(2, [release("b")], start_time + 5h)
  expect retention.keeps("a", start_time + 25h - 1ms) and not retention.keeps("a", start_time + 25h)
  expect retention.keeps("b", start_time + 30h - 1ms) and not retention.keeps("b", start_time + 30h)
  expect not retention.keeps("c", start_time)
}

test "setting the clock back doesn't shorten an earlier index's hold on its files" {
  var retention = Retention {}
  _ = retention.issue(1, [release("a")], start_time + 1000h)
  _ = retention.issue(2, [release("a")], start_time)
  expect retention.keeps("a", start_time + 1024h)
}

test "everything can be kept for the life of an unknown index" {
  var retention = Retention {}
  retention.keep_everything(start_time)
  expect retention.keeps("a", start_time + 25h - 1ms) and not retention.keeps("a", start_time + 25h)
}

test "a time that has passed is forgotten" {
  var retention = Retention {}
  _ = retention.issue(1, [release("a")], start_time)
  _ = retention.issue(2, [], start_time + 25h)
  expect retention.until.is_empty()
}
