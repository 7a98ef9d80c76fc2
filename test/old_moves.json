{
 "/aliases": {
  "aliases": [
   {
    "name": "boots",
    "address": "boots@alias.example",
    "shop": "boots.example",
    "status": "closed",
    "forward_to": "ann@home.example",
    "learns_until": "2027-01-23T09:19:04.103Z",
    "known": [
     {
      "domain": "boots.example",
      "habit": "expected"
     },
     {
      "domain": "a.example",
      "habit": "moved"
     },
     {
      "domain": "b.example",
      "habit": "moved"
     },
     {
      "domain": "c.example",
      "habit": "moved"
     }
    ],
    "pins": [],
    "strangers": [],
    "replaced_by": "boots.vavfksqfm4ji44x3@alias.example"
   },
   {
    "name": "boots.nqa3flclyinxmacb",
    "address": "boots.nqa3flclyinxmacb@alias.example",
    "shop": "boots.example",
    "status": "open",
    "forward_to": "ann@home.example",
    "learns_until": "2027-01-23T09:19:04.107Z",
    "known": [
     {
      "domain": "boots.example",
      "habit": "expected"
     },
     {
      "domain": "a.example",
      "habit": "writes_here"
     },
     {
      "domain": "b.example",
      "habit": "writes_here"
     },
     {
      "domain": "c.example",
      "habit": "writes_here"
     }
    ],
    "pins": [],
    "strangers": [],
    "replaces": "boots.vavfksqfm4ji44x3@alias.example"
   },
   {
    "name": "boots.vavfksqfm4ji44x3",
    "address": "boots.vavfksqfm4ji44x3@alias.example",
    "shop": "boots.example",
    "status": "closed",
    "forward_to": "ann@home.example",
    "learns_until": "2027-01-23T09:19:04.106Z",
    "known": [
     {
      "domain": "boots.example",
      "habit": "expected"
     },
     {
      "domain": "a.example",
      "habit": "moved"
     },
     {
      "domain": "b.example",
      "habit": "moved"
     },
     {
      "domain": "c.example",
      "habit": "moved"
     }
    ],
    "pins": [],
    "strangers": [
     {
      "domain": "b.example",
      "last_seen": "2027-01-09T09:19:04.109Z"
     },
     {
      "domain": "boots.example",
      "last_seen": "2027-01-09T09:19:04.110Z"
     }
    ],
    "replaced_by": "boots.nqa3flclyinxmacb@alias.example",
    "replaces": "boots@alias.example"
   }
  ],
  "next": null
 },
 "/notices": {
  "notices": [
   {
    "id": "06649f90519fb0be7d7857ca744839fb",
    "kind": "turned_away",
    "address": "boots.vavfksqfm4ji44x3@alias.example",
    "at": "2027-01-09T09:19:04.110Z",
    "domains": [
     "boots.example"
    ],
    "sent": false
   },
   {
    "id": "06649f90519bc92f64637119287a4532",
    "kind": "turned_away",
    "address": "boots.vavfksqfm4ji44x3@alias.example",
    "at": "2027-01-09T09:19:04.109Z",
    "domains": [
     "b.example"
    ],
    "sent": false
   },
   {
    "id": "06649f90519bc8c408ff618cd98f8310",
    "kind": "closed",
    "address": "boots.vavfksqfm4ji44x3@alias.example",
    "at": "2027-01-09T09:19:04.109Z",
    "domains": [
     "a.example",
     "b.example",
     "c.example"
    ],
    "sent": false
   },
   {
    "id": "06649f905197e0e873796a78fee410de",
    "kind": "closed",
    "address": "boots@alias.example",
    "at": "2027-01-09T09:19:04.108Z",
    "domains": [
     "a.example",
     "b.example",
     "c.example"
    ],
    "sent": false
   }
  ],
  "next": null
 },
 "/outbox": {
  "notices": [
   {
    "id": "06649f905197e0e873796a78fee410de",
    "kind": "closed",
    "address": "boots@alias.example",
    "at": "2027-01-09T09:19:04.108Z",
    "domains": [
     "a.example",
     "b.example",
     "c.example"
    ],
    "deliver_to": "ann@home.example",
    "subject": "Your old address boots@alias.example is now closed",
    "text": "This is about boots@alias.example,\nyour email address for the shop boots.example.\n\nYou replaced it, and it's now closed, because these senders have started to\nuse your new address and there's nobody left to wait for:\n\n  a.example\n  b.example\n  c.example\n\nFrom now on it refuses all mail, except from senders that you have pinned\n(marked as always welcome).\n\nWhat you can do: nothing is needed. If someone still uses this address, pin\nthem or reopen it. To shut out everyone for good, retire it.\n"
   },
   {
    "id": "06649f90519bc8c408ff618cd98f8310",
    "kind": "closed",
    "address": "boots.vavfksqfm4ji44x3@alias.example",
    "at": "2027-01-09T09:19:04.109Z",
    "domains": [
     "a.example",
     "b.example",
     "c.example"
    ],
    "deliver_to": "ann@home.example",
    "subject": "Your old address boots.vavfksqfm4ji44x3@alias.example is now closed",
    "text": "This is about boots.vavfksqfm4ji44x3@alias.example,\nyour email address for the shop boots.example.\n\nYou replaced it, and it's now closed, because these senders have started to\nuse your new address and there's nobody left to wait for:\n\n  a.example\n  b.example\n  c.example\n\nFrom now on it refuses all mail, except from senders that you have pinned\n(marked as always welcome).\n\nWhat you can do: nothing is needed. If someone still uses this address, pin\nthem or reopen it. To shut out everyone for good, retire it.\n"
   },
   {
    "id": "06649f90519bc92f64637119287a4532",
    "kind": "turned_away",
    "address": "boots.vavfksqfm4ji44x3@alias.example",
    "at": "2027-01-09T09:19:04.109Z",
    "domains": [
     "b.example"
    ],
    "deliver_to": "ann@home.example",
    "subject": "Your address boots.vavfksqfm4ji44x3@alias.example refused mail that you may have wanted",
    "text": "This is about boots.vavfksqfm4ji44x3@alias.example,\nyour email address for the shop boots.example.\n\nIt refused mail that you may have wanted, such as a receipt or news of a\nparcel. That mail wasn't kept. It came from:\n\n  b.example\n\nWhat you can do: if you want their mail, pin them (mark them as always\nwelcome), and ask them to send it again. If you have replaced this address,\nmake sure that the shop has the new one. Otherwise, you can ignore this.\n"
   },
   {
    "id": "06649f90519fb0be7d7857ca744839fb",
    "kind": "turned_away",
    "address": "boots.vavfksqfm4ji44x3@alias.example",
    "at": "2027-01-09T09:19:04.110Z",
    "domains": [
     "boots.example"
    ],
    "deliver_to": "ann@home.example",
    "subject": "Your address boots.vavfksqfm4ji44x3@alias.example refused mail that you may have wanted",
    "text": "This is about boots.vavfksqfm4ji44x3@alias.example,\nyour email address for the shop boots.example.\n\nIt refused mail that you may have wanted, such as a receipt or news of a\nparcel. That mail wasn't kept. It came from:\n\n  boots.example\n\nWhat you can do: if you want their mail, pin them (mark them as always\nwelcome), and ask them to send it again. If you have replaced this address,\nmake sure that the shop has the new one. Otherwise, you can ignore this.\n"
   }
  ]
 }
}
