// An alias's name is the part of its address before the @.
import codec
import ./domains { Domain }

pub type Name = distinct Text where is_name(it)

const name_characters = ascii_set("abcdefghijklmnopqrstuvwxyz0123456789-_")

fn is_name(text: Str) -> Bool {
  text.size <= 64 and text.split('.').all(part => {
    not part.is_empty() and part.bytes.all(byte => name_characters.has(byte))
  })
}

pub fn parse(text: Str) -> Name? { Name.of(text.lower_ascii()) }

const reserved: List<Text> = [
  "abuse", "admin", "administrator", "hostmaster", "postmaster", "webmaster",
]

// Whoever gets mail at one of these speaks for the whole domain, as to a certificate authority.
pub fn Name.is_reserved(self) -> Bool { reserved.has(Str(self)) }

// Makes a name that a person can place and a spammer can't guess, such as "boots.k3vq7m2xw5ad4nre".
pub fn random_for(shop: Domain) -> Name {
  hint = Str(shop).trim_prefix("www.").cut('.').0.first_bytes(20)
  Name("{hint}.{codec.base32(Random.bytes(10)).lower_ascii()}")
}
