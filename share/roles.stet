// Each account has one role, which is saved as its rank (`user.role`). A higher rank doesn't
// include a lower one, so `may` says what each is allowed to do.

pub table Role | title: Str     | noun: Str        | duties: Str {
  viewer       | "Viewer"       | "a viewer"       | "Sees every plan, and changes nothing."
  engineer     | "Engineer"     | "an engineer"    | "Enters features and matches, and goes on duty."
  product_lead | "Product lead" | "a product lead" | "Ranks the features, and says which are essential."
  admin        | "Admin"        | "an admin"       | "An engineer who also invites people and gives roles."
}

// The gap is for roles that are added later, since a saved rank can't change its meaning.
pub table Role.rank(self) -> Int {
  :viewer       => 0
  :engineer     => 1
  :product_lead => 2
  :admin        => 5
}

pub fn with_rank(rank: Int) -> Role {
  Role.all.last_where(role => role.rank() <= rank) else :viewer
}

claim every role: Role { with_rank(role.rank()) == role }

pub type Job = engineering | ranking | managing_people

pub table Role.may(self, job: Job) -> Bool {
  :engineer or :admin | :engineering     => true
  :product_lead       | :ranking         => true
  :admin              | :managing_people => true
  _                   | _                => false
}

// The exports and the store's rules share that table, so only these would notice a slip in it.
claim every role: Role { role.may(:ranking) == (role is :product_lead) }
claim every role: Role { role.may(:engineering) == (role is :engineer | :admin) }
