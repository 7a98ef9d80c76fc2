// A notice as an email, for someone who knows nothing about mail. Names and domains are ASCII, so
// all of this is too.
import ./domains { Domain }
import ./notices { Notice }

pub fn subject(notice: Notice) -> Text {
  match notice.kind {
    :leaked => "Your address {notice.address} seems to have leaked"
    :turned_away => "Your address {notice.address} refused mail that you may have wanted"
    :stalled => "Your old address {notice.address} is still waiting to close"
    :closed => "Your old address {notice.address} is now closed"
  }
}

pub fn text(notice: Notice, shop: Domain) -> Text {
  // Each has a line to itself, since ten long ones wouldn't fit on a line of an email.
  listed = notice.domains.map(domain => "  {domain}").join("\n")
  news: Text = match notice.kind {
    :leaked => """
      It seems to have leaked, because these strangers all wrote to it within a day:

      {listed}

      From now on it only takes mail from senders that it knows, and any that
      you have pinned (marked as always welcome).

      What you can do: replace the address, and give the new one to the shop.
      Or, if this was a false alarm, reopen the address to let everyone in again.
      """
    :turned_away => """
      It refused mail that you may have wanted, such as a receipt or news of a
      parcel. That mail wasn't kept. It came from:

      {listed}

      What you can do: if you want their mail, pin them (mark them as always
      welcome), and ask them to send it again. If you have replaced this address,
      make sure that the shop has the new one. Otherwise, you can ignore this.
      """
    :stalled if notice.domains.is_empty() => """
      You replaced it at least 14 days ago, but it can't close yet, because none of
      the senders that it knows has been seen to use your new address.

      What you can do: make sure that the shop has the new address. Or, if you
      don't need the old one any more, retire it, which shuts out everyone for good.
      """
    :stalled => """
      You replaced it at least 14 days ago, but it can't close yet, because it's
      still waiting for these senders to use your new address:

      {listed}

      What you can do: give them the new address. If you don't expect to hear from
      one again, you can tell the old address to forget it, and so stop waiting for
      it. But take care:

      - The old address will refuse a forgotten sender, unless that sender is
        pinned (marked as always welcome).
      - It closes only once some sender that it still knows has used the new
        address. If none will, you can retire it, which shuts out everyone for good.
      """
    :closed => """
      You replaced it, and it's now closed, because these senders have started to
      use your new address and there's nobody left to wait for:

      {listed}

      From now on it refuses all mail, except from senders that you have pinned
      (marked as always welcome).

      What you can do: nothing is needed. If someone still uses this address, pin
      them or reopen it. To shut out everyone for good, retire it.
      """
  }

  "This is about {notice.address},\nyour email address for the shop {shop}.\n\n{news}\n"
}
