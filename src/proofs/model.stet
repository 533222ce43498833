part of model

proof fn same_sections_have_same_positions(a: Sections, b: Sections, first_slot: Int, end: Int) {
  require a.count() == b.count(), every slot in 0..a.count() { a.at(slot) == b.at(slot) }

  about positions_in(a, first_slot, end), positions_in(b, first_slot, end)
  claim positions_in(a, first_slot, end) == positions_in(b, first_slot, end)
}

// Saves a model, and loads it on this many cores. Returns the model as it was learned, and as it
// was loaded, unless it was refused.
pub fn reloads(take draft: Draft, core_count: Int) -> (Image, Image?) fails io.Error {
  require core_count > 0
  claim if succeeds and result.0.is_well_formed() {
    result.1 is some(loaded) and loaded.is_same(result.0)
  }

  file = draft.save(archive.Buffer {}).file
  learned = draft.finish()
  prove any index: Index { learned.is_saved_as(file, index) }
  loaded = {
    if core_count == 1 { load(file) } else { read(InMemory { file }, core_count) }
  } catch Problem(_) {
    return (learned, none)
  }

  (learned, loaded)
}

pub proof fn same_image_is_same_model(a: Image, b: Image) {
  require a.is_same(b)
  claim if a.model() returns first and b.model() returns second { identical(first, second) }

  prove a.sections.list() == b.sections.list()
}
