// A part of a work that has an owner of its own, such as its text or its photographs.
import json { Json }
import unicode
import ./contract { ElementId, PartyId }

// The owner is where every right to the element starts.
pub data Element is Json { key id: ElementId, name: Text, owner: PartyId }

pub fn has_element(elements: [Element], id: ElementId) -> Bool {
  elements.any(element => element.id == id)
}

// Two elements with one name couldn't be told apart in any list.
pub fn Element.is_named(self, name: Str) -> Bool {
  unicode.name_key(@name) == unicode.name_key(name)
}

pub fn can_be_told_apart(elements: [Element]) -> Bool {
  every later, element in elements {
    every earlier in 0..later {
      elements[earlier].id != element.id and not elements[earlier].is_named(element.name)
    }
  }
}
