// The made-up team, and the code that it looks after.

pub table Area | label: Str {
  checkout     | "Checkout"
  payments     | "Payments"
  search       | "Search"
  delivery     | "Delivery"
  accounts     | "Accounts"
  platform     | "Platform"
}

// A module is as much code as two people shouldn't change at the same time.
pub table Module | area: Area {
  cart           | :checkout
  coupons        | :checkout
  orders         | :checkout
  gateway        | :payments
  ledger         | :payments
  refunds        | :payments
  index          | :search
  ranking        | :search
  filters        | :search
  slots          | :delivery
  routes         | :delivery
  tracking       | :delivery
  login          | :accounts
  profile        | :accounts
  addresses      | :accounts
  jobs           | :platform
  mailer         | :platform
  deploy         | :platform
}

pub fn Module.path(self) -> Text { "{@area.name}/{@name}" }

pub table Person | first_name: Str | last_name: Str {
  priya          | "Priya"         | "Raman"
  kenji          | "Kenji"         | "Sato"
  amara          | "Amara"         | "Okafor"
  mateo          | "Mateo"         | "Vidal"
  noor           | "Noor"          | "Haddad"
  jonas          | "Jonas"         | "Berg"
}

// Knowing an area makes it familiar to work in, and qualifies someone to review it.
pub table knows(person: Person, area: Area) -> Bool {
  :priya | :checkout or :search              => true
  :kenji | :checkout or :delivery            => true
  :amara | :payments or :accounts            => true
  :mateo | :checkout or :payments            => true
  :noor  | :search or :accounts or :platform => true
  :jonas | :delivery or :platform            => true
  _      | _                                 => false
}

// Whoever does the work, there's somebody else who could review it.
claim every holder: Person {
  every area: Area {
    any other: Person { other != holder and knows(other, area) }
  }
}
