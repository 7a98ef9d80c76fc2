// A notice as an email, for someone who knows nothing about mail. Names and domains are ASCII, so
// all of this is too.
import ./domains { Domain }
import ./notices { Notice }

pub fn subject(notice: Notice) -> Text {
  match notice.kind {
    :leaked => "Your address {notice.address} seems to have leaked"
  }
}

pub fn text(notice: Notice, shop: Domain) -> Text {
  // Each has a line to itself, since ten long ones wouldn't fit on a line of an email.
  listed = notice.domains.map(domain => "  {domain}").join("\n")
  news: Text = match notice.kind {
    :leaked => """
      It seems to have leaked, because these strangers all wrote to it within a day:

      {listed}

      From now on it only takes mail from senders that it knows, and any that
      you have pinned (marked as always welcome).

      What you can do: replace the address, and give the new one to the shop.
      Or, if this was a false alarm, reopen the address to let everyone in again.
      """
  }

  "This is about {notice.address},\nyour email address for the shop {shop}.\n\n{news}\n"
}
