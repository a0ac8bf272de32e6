// A lemma about what an option's labels describe.
part of wording

pub proof fn more_items_describe_too(
  option: Option,
  label: Text,
  item: Item,
  items: [Item],
  more: [Item],
) {
  require option.describes(label, item, items), every other in items { more.has(other) }
  claim option.describes(label, item, more)
}
