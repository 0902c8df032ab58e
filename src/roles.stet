// What each role means for naming.

// A field is a control that a browser wouldn't name from its children.
pub table Kind | is_control: Bool | is_named_by_children: Bool {
  control      | true             | true
  field        | true             | true
  content      | false            | true
  structure    | false            | false
  unknown      | false            | false
}

// The controls, as README.md lists them. Claims use this list, so that it checks `kind_of`.
pub spec fn is_control_role(role: Str) -> Bool {
  role is "button" | "checkbox" | "combobox" | "link" | "listbox" | "menuitem" | "menuitemcheckbox"
    or role is "menuitemradio" | "option" | "radio" | "searchbox" | "slider" | "spinbutton"
    or role is "switch" | "tab" | "textbox" | "treeitem"
}

// The fields, as README.md lists them.
pub spec fn is_field_role(role: Str) -> Bool {
  role is "combobox" | "listbox" | "searchbox" | "slider" | "spinbutton" | "textbox"
}

// A container is read through, and isn't named by its children.
pub spec fn is_container_role(role: Str) -> Bool {
  not is_control_role(role)
    and role is not "text" | "heading" | "tooltip"
    and role is not "cell" | "gridcell" | "columnheader" | "rowheader"
}

// The roles that a label element can name, as README.md lists them.
pub spec fn is_labelable_role(role: Str) -> Bool {
  is_field_role(role)
    or role is "button" | "checkbox" | "meter" | "progressbar" | "radio" | "switch"
}

pub fn kind_of(role: Str) -> Kind {
  claim result.is_control == is_control_role(role)
  claim (result == :field) == is_field_role(role)
  claim result.is_named_by_children == not is_container_role(role)

  match role {
    "button" | "checkbox" | "link" | "menuitem" | "menuitemcheckbox" | "menuitemradio" => :control
    "option" | "radio" | "switch" | "tab" | "treeitem" => :control
    "combobox" | "listbox" | "searchbox" | "slider" | "spinbutton" | "textbox" => :field
    "cell" | "columnheader" | "gridcell" | "heading" | "rowheader" | "text" | "tooltip" => :content
    else => if structure_roles.has(role) { :structure } else { :unknown }
  }
}

pub fn is_labelable(role: Str) -> Bool {
  claim result == is_labelable_role(role)

  role is "button" | "checkbox" | "meter" | "progressbar" | "radio" | "switch"
    or kind_of(role) == :field
}

// A popup or a subtree is read by itself, and is no part of its parent's words.
pub fn is_popup_or_subtree(role: Str, parent_role: Str) -> Bool {
  match role {
    "dialog" | "grid" | "listbox" | "menu" | "tree" | "treeitem" => true
    "group" => parent_role == "treeitem"
    else => false
  }
}

// The rest of ARIA's roles, and `label`, which browsers' dumps have.
const structure_roles: Set<Text> = Set.of(
  """
    alert alertdialog application article banner blockquote caption code comment complementary
    contentinfo definition deletion dialog directory document emphasis feed figure form generic grid
    group image img insertion label list listitem log main mark marquee math menu menubar meter
    navigation none note paragraph presentation progressbar radiogroup region row rowgroup scrollbar
    search separator status strong subscript suggestion superscript table tablist tabpanel term time
    timer toolbar tree treegrid
    """.words()
    .map(role => "{role}")
)

expect kind_of("tab") == :control and kind_of("slider") == :field and kind_of("text") == :content
expect kind_of("alert") == :structure and kind_of("treegrid") == :structure
expect kind_of("buton") == :unknown
