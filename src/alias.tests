const day = 24h
const start = Moment.epoch()

fn boots() -> Alias { Alias("ann", Domain("boots.example"), start) }

// Mail from `sender` arrives this long after the alias was made.
fn Alias.mail(edit self, sender: Str, after: Duration) -> Verdict {
  @receive(addresses.parse(sender), start + after)
}

test "the shop is known from the start, with its subdomains and no look-alikes" {
  var alias = boots()
  expect alias.mail(each("a@boots.example", "a@news.boots.example"), day * 99) == :known
  expect alias.mail(each("a@myboots.example", "a@boots.example.evil.example"), day * 99)
    == :stranger
}

test "a domain is learned only in the first 14 days" {
  var alias = boots()
  expect alias.mail("a@early.example", day * 14 - 1ms) == :learned
  expect alias.mail("a@late.example", day * 14) == :stranger
  expect alias.mail("b@mail.early.example", day * 99) == :known
  expect alias.mail("a@late.example", day * 99) == :stranger
}

test "learning a subdomain doesn't vouch for its parent or its siblings" {
  var alias = boots()
  _ = alias.mail("a@boots.hosting.example", 0s)
  expect alias.mail(each("a@hosting.example", "a@evil.hosting.example"), day * 14) == :stranger
}

test "learning stops at ten domains, until the owner forgets one" {
  var alias = boots()
  for i in 1..10 { expect alias.mail("a@d{i}.example", 0s) == :learned }
  expect alias.mail("a@d10.example", 0s) == :stranger
  alias.forget(Domain("d1.example"))
  expect alias.mail("a@d11.example", 0s) == :learned
  expect alias.mail("a@d1.example", 0s) == :stranger
}

test "a bounce teaches nothing" {
  var alias = boots()
  expect alias.mail(each("", "<>", "root@localhost"), 0s) == :no_domain and alias == boots()
}
