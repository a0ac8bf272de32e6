// What the storefront accepts.

pub const most_options = 3  // This limit comes from the spec.

pub type OptionLimit = Int where 1 <= it <= most_options
pub type VariantLimit = Int where it >= 1

pub data Limits {
  max_options: OptionLimit = most_options,
  max_variants: VariantLimit = 100,
  no_gaps: Bool = false,  // It offers every combination of the menus, whatever variants are listed.
}
