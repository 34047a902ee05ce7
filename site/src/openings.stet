// What a form started with, so that its draft can come back.
import drafts
import json { Json }
import router

data Origin<T> { draft_id: Text, start: T }

Origin<T: Json> is Json

// `drafts.Autosave` only puts a draft straight back if its form has the same preset as before,
// which the clock alone would prevent. So after Back or a reload, `start` is what this tab's draft
// began from. Otherwise it's `fresh`, and a draft that began from anything else waits for
// "Continue here". A screen can have one such form.
pub helper opening<T: Equal + Json + Copy + Owned>(name: Str, fresh: T) {
  var origin = origin_to_resume(name, fresh, router.arrival is :loaded | :back_forward)
  live edited_id = drafts.all.first_where(draft => draft.has_form and draft.has_new_edits)?.id

  pub live start: T = if @origin is some(origin)
      and drafts.all.any(it => it.id == origin.draft_id) {
    origin.start
  } else {
    fresh
  }

  task remember {
    restart on @edited_id

    draft_id = @edited_id else return
    begun = Origin { draft_id, start: @start }
    @origin = begun

    // If the device won't store this, the draft still waits for "Continue here".
    _ = Storage.set(:session, "opening {name}", json.encode(begun))
  }
}

fn origin_to_resume<T: Equal + Json + Copy + Owned>(
  name: Str,
  fresh: T,
  is_return: Bool,
) -> Origin<T>? {
  origin = try json.try_decode<Origin<T>>(try Storage.get(:session, "opening {name}"))
  if is_return or origin.start == fresh { origin } else { none }
}
