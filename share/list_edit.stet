// One person's changes to a list of ids, such as a team's coaches. A form that sent the whole list
// would undo whatever someone else had done to it meanwhile.
import json { Json }

pub data ListEdit { added: List<Text> = [], removed: List<Text> = [] }

pub ListEdit is Json

// The list with these changes made. Any that it already has aren't made twice.
pub fn ListEdit.over(self, saved: [Text]) -> List<Text> {
  claim every id: Text {
    result.has(id) == ((saved.has(id) or @added.has(id)) and not @removed.has(id))
  }

  (saved + @added.filter(id => not saved.has(id))).filter(id => not @removed.has(id))
}

// The changes so far, once someone who was shown `over(saved)` has made that into `chosen`. Putting
// an id back as it's saved only withdraws their change, so it can't undo someone else's.
pub fn ListEdit.revised(self, saved: [Text], chosen: [Text]) -> ListEdit {
  claim every id: Text { result.over(saved).has(id) == chosen.has(id) }
  claim every id in result.added { @added.has(id) or not saved.has(id) }
  claim every id in result.removed { @removed.has(id) or saved.has(id) }

  ListEdit {
    added: chosen.filter(id => @added.has(id) or not saved.has(id)),
    removed: (@removed + saved.filter(id => not @removed.has(id))).filter(id => not chosen.has(id)),
  }
}
