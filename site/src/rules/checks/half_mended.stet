// Checks a clause that tells of damage and then a repair, for damage that may still be there.
import ../clauses { Clause }
import ../tokens { Token, means_but }

// "Yung tumba sa 5 naitayo na" is a repair, and "5 tumba pa pero naidugtong na" isn't.
pub fn may_leave_damage(tokens: [Token], clause: Clause) -> Bool {
  if clause.damages.is_empty() or not clause.is_repair() { return false }
  not clause.is_all_mended()
    or tokens.any(
      it => clause.extent.has(it.extent) and (means_but(it) or it.key is "pa" | "still")
    )
}
