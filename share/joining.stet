// Whether people can create their own accounts. The book has households' phone numbers and
// answers, so a manager has to invite each of them.
pub const anyone_may_join = false
