// What the storefront accepts.

pub const most_options = 3  // This limit comes from the spec.

pub type OptionLimit = Int where 1 <= it <= most_options
pub type VariantLimit = Int where it >= 1
pub type LengthLimit = Int where it >= 15  // This limit comes from the shop's owner.

pub data Limits {
  max_options: OptionLimit = most_options,
  max_variants: VariantLimit = 100,
  max_length: LengthLimit? = none,  // The most code points that an option's value may have.
  no_gaps: Bool = false,  // It offers every combination of the menus, whatever variants are listed.
}
