// Which names a panel may have, and what each route says of any other.
import error
import server/http { Later }
import ./brief { Name }

// A panel is moved and taken down by a path that has its name.
pub type PanelName = Name where fits_in_a_path(it)

// The router refuses a path that another program might read as leading to another folder. It also
// takes a lone U+FFFD for a name that it couldn't decode.
pub fn fits_in_a_path(name: Name) -> Bool {
  claim never panics
  claim terminates

  parts = ";{name};".replace(`\`, ";")
  not (name.has('/') or name == "\u{FFFD}" or parts.contains(";.;") or parts.contains(";..;"))
}

// A `PUT` or a `DELETE` has the name in its path, where the library would answer a bad one
// with 404.
pub fn from_path(name: Later<PanelName>) -> PanelName {
  name.read() catch error.Error { status: 404, .. } {
    refusal = error.bad_request("must be 1 to 40 printable characters that a path can carry")
    fail error.with_field(refusal, "name")
  }
}

// A rehearsal has the names in its body.
pub type ByPanelName<T> = Map<Name, T>
  where it.all((name, _) => fits_in_a_path(name)),
    "a panel's name can't have a slash, be U+FFFD, or have . or .. alone or set off by \\ or ;"

// A build takes the names from a saved rehearsal, which may be older than this rule.
pub fn refusal_to_build() -> error.Error {
  error.conflict("a panel's name can't be used in a path", code: "bad_name")
}
