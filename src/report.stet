// All that the command finds out about a dump.
import ./dump { Dump }
import ./names { Names }
import ./naming_rules { nothing_shows_in_unnamed, shows_label_or_title_in, source_of }
import ./ownership { Ownership }
import ./roles { is_control_role, is_field_role, kind_of }
import ./tree { Tree, visits_each_visible_once }
import ./warnings { Warning, find_warnings }

pub type Report {
  pub readonly dump: Dump,
  pub readonly tree: Tree,
  pub readonly names: Names,
  pub readonly reading_order: List<Size>,
  pub readonly unnamed: List<Size>,
  pub readonly warnings: List<Warning>,
}
  claim visits_each_visible_once(@reading_order, @dump)
  // They're read from the top down, with an owned element after its owner's own children.
  claim @tree.ownership.follows_links_of(@dump) and @tree.ownership.places_fairly(@dump)
  claim @reading_order == @tree.order.filter(index => not @dump.is_hidden[index])
  claim @tree.is_in_order(@reading_order)
  claim @names.has_right_words(@dump, @tree.ownership)
  // Just the visible controls that have no name are listed as unnamed, and each is listed once.
  claim every index in @unnamed { index < @dump.elements.size }
  claim every index, element in @dump.elements {
    @unnamed.count_of(index) == Int(
      not @dump.is_hidden[index]
        and is_control_role(element.role)
        and source_of(@dump, @tree.ownership, index) is none
    )
  }
  // Nobody is sent to mend a control that has a label, or has visible text or a title anywhere
  // within it but in a popup or a subtree, or a field that has a placeholder.
  claim every index in @unnamed { @dump.elements[index].label is none }
  claim every index in @unnamed {
    every inner: Size {
      not shows_label_or_title_in(@dump, @tree.ownership, inner, index)
    }
  }
  claim every index in @unnamed {
    if is_field_role(@dump.elements[index].role) { @dump.elements[index].placeholder is none }
  }
  claim every warning in @warnings { warning.element < @dump.elements.size }

pub fn Report.new(take dump: Dump) -> Report {
  claim identical(result.dump, old dump)
  claim terminates
  claim never panics

  ownership = Ownership(dump)
  tree = Tree(ownership)
  names = Names(dump, tree)
  reading_order = tree.reading_order(dump)
  unnamed = reading_order.filter(index => is_unnamed_control(dump, names, index))
  prove every index in unnamed {
    every inner: Size { not shows_label_or_title_in(dump, ownership, inner, index) }
  } by {
    nothing_shows_in_unnamed(dump, ownership, index)
  }

  warnings = find_warnings(dump, ownership, names)
  Report { dump, tree, names, reading_order, unnamed, warnings }
}

fn is_unnamed_control(dump: Dump, names: Names, index: Size) -> Bool {
  kind_of(dump.elements[index].role).is_control and names.source(index) is none
}
