// A model's bytes in memory. Each section has a slot, and is a part of one of a few large lists.

pub data Place { list: Size, from: Size, to: Size }

pub type Sections { lists: List<List<u8>>, places: List<Place> }
  claim are_inside(@places, @lists)

pub spec fn are_inside(places: [Place], lists: [List<u8>]) -> Bool {
  every place in places {
    place.list < lists.size and place.from <= place.to <= lists[place.list].size
  }
}

// Takes the place of each slot's section.
pub fn Sections.new(take lists: List<List<u8>>, take places: List<Place>) -> Sections {
  proved require are_inside(places, lists)

  claim result.count() == places.size
  claim every slot, place in places { result.at(slot) == lists[place.list][place.from..place.to] }

  Sections { lists, places }
}

pub fn Sections.count(self) -> Size { @places.size }

pub fn Sections.at(self, slot: Int) -> [u8] {
  require 0 <= slot < @count()

  place = @places[slot]
  @lists[place.list][place.from..place.to]
}

pub fn Sections.list(self) -> List<[u8]> {
  claim result.size == @count() and every slot in 0..@count() { result[slot] == @at(slot) }

  List.filled_by(@count(), slot => @at(slot))
}
