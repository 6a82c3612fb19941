// A plan to verify requirements on a sample of units. Other modules can't write its fields, so the
// claims on Plan hold for every plan that there is.
import server/store
import ./signatures { Signature }
import ./words { Id }

pub type SampleSize = Int where 1 <= it <= 500
pub type Requirements = List<Id> where 1 <= it.size <= 100 and Set.of(it).size == it.size

// `allowed` is how many units may fail each requirement.
pub data Terms { size: SampleSize, allowed: Int, requirements: Requirements }
  where 0 <= allowed < size

pub type Plan { pub readonly terms: Terms, pub readonly planned: Signature }

pub Plan is store.Row
pub Plan is Equal

pub fn Plan.new(terms: Terms, planned: Signature) -> Plan { Plan { terms, planned } }

pub fn Plan.heading(self, id: Id) -> Text {
  Terms { size, allowed, requirements } = @terms
  "{id}, sample {size}, allowing {allowed}, planned {@planned.text()}: {requirements.join(" ")}"
}
