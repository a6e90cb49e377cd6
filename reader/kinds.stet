// Decides whether a group is a record, a list or a map.
import ./entries { Layout }
import ./labels { Kind }
import ./setting { Setting }

const list_names: List<Text> = [
  "List", "Vector", "Seq", "Set", "HashSet", "TreeSet", "Array", "ArrayBuffer", "ListBuffer",
]

// is_empty says that the group has no entries but marks.
pub fn collection_kind(setting: Setting, layout: Layout, is_empty: Bool) -> Kind {
  binder = layout.binder else return keyless_kind(setting, is_empty)
  has_fields = setting.is_named() and binder is :equals | :colon | :space and setting.go_map is none
  if has_fields { :record } else { :map }
}

fn keyless_kind(setting: Setting, is_empty: Bool) -> Kind {
  if not setting.is_named() {
    return if is_empty and setting.bracket == :curly { :map } else { :list }
  }

  // Node adds the size, as in Set(2), and Go's slices are named like []int.
  (name, _) = setting.name.cut('(')
  if setting.go_map is not none or name == "Map" { return :map }
  is_go_slice = name.starts_with("[") and not name.ends_with("]")
  is_list = setting.bracket == :square or is_go_slice or list_names.any(it => it == name)
  if is_list { :list } else { :record }
}
