// Gathers what's found for each element, so that a problem or a heading is listed once, and says
// which rights are for which elements.
import ./block { Right }
import ./element { Element }
import ./rights { Rights }

// Each of these elements has just these rights.
pub data Share { elements: List<Element>, rights: Rights }

pub type Shares { pub readonly all: List<Share> = [] }

// The shares under each subject, in the order that the subjects came.
pub type Findings<T: Key + Copy + Owned> { pub readonly by_subject: Map<T, Shares> }

pub fn Shares.empty() -> Shares { Shares {} }

pub fn Shares.is_empty(self) -> Bool { @all.is_empty() }

pub spec fn Shares.has(self, element: Element, right: Right) -> Bool {
  any share in @all { share.elements.has(element) and share.rights.has(right) }
}

pub fn Shares.add(edit self, added: Element, rights: Rights) {
  claim every element: Element {
    every right: Right {
      @has(element, right)
        == ((old self).has(element, right) or (element == added and rights.has(right)))
    }
  }

  if rights.is_empty() { return }
  if @all.find_where(share => share.rights.is_same_as(rights)) is some(at) {
    @all[at].elements.push(added)
  } else {
    @all.push(Share { elements: [added], rights })
  }
}

pub fn Shares.rights_for(self, element: Element) -> Rights {
  claim every right: Right { result.has(right) == @has(element, right) }

  var rights = Rights.empty()
  for share in @all {
    if share.elements.has(element) { rights = rights.union(share.rights) }
  }

  rights
}

pub fn Findings.new() -> Findings<T> { Findings { by_subject: Map() } }

pub spec fn Findings.has(self, subject: T, element: Element, right: Right) -> Bool {
  @by_subject.get(subject) is some(shares) and shares.has(element, right)
}

pub fn Findings.add(edit self, under: T, added: Element, rights: Rights) {
  claim every subject: T {
    every element: Element {
      every right: Right {
        @has(subject, element, right)
          == ((old self).has(subject, element, right)
            or (subject == under and element == added and rights.has(right)))
      }
    }
  }

  if not rights.is_empty() {
    @by_subject.get_or_insert(under, Shares.empty()).add(added, rights)
  }
}

pub fn Findings.add_each(edit self, added: Element, lines: [(T, Rights)]) {
  claim every subject: T {
    every element: Element {
      every right: Right {
        @has(subject, element, right)
          == ((old self).has(subject, element, right)
            or (element == added and any line in lines { line.0 == subject and line.1.has(right) }))
      }
    }
  }

  for (subject, rights) in lines { @add(subject, added, rights) }
}

pub fn Findings.list(self) -> List<(T, Shares)> {
  claim result.all_distinct(it => it.0)
  claim every subject: T {
    every shares: Shares {
      result.has((subject, shares)) == (@by_subject.get(subject) == shares)
    }
  }

  @by_subject.map((subject, shares) => (subject, shares))
}
