// The rules that every change has to pass. ../rules.stet has what the longer ones test.
part of state

pub State is saved_state.Stored {
  keeps_members = true
  keeps_jobs = true
  staff_role = Role.manager.rank()  // The lowest rank for an export that takes `Staff`.

  // This runs after every change, whichever mutation, job or sign-up made it. If a rule is broken,
  // nothing is saved. Each `proved require` shows that no mutation can break the rule above it.
  fn rules(before: State, after: State, edit tx: saved_state.Tx) {
    State { names, roads, approvals, invited_by: _, farms: _, contacts: _, visits: _ } = after
    is_manager = tx.role >= Role.manager.rank()

    only_own_name = names.all_changes(before.names, (member_id, _, _) => member_id == tx.user_id)
    tx.guard_rule("only a manager can set someone else's name", only_own_name or is_manager)

    may_rename = names.all_changes(before.names, (_, old_name, _) => old_name is none or is_manager)
    kept_names = tx.keeps_rule("only a manager can change a name", may_rename)
    proved require kept_names

    have_senders = rules.invitations_have_senders(after, tx.members)
    tx.guard_rule("an invitation's sender is an enabled manager", have_senders)

    tx.guard_rule("no road takes another's name", rules.new_road_names_are_free(before, after))
    tx.guard_rule("no farm is entered twice", rules.no_farm_is_repeated(before, after))

    may_change_roads = roads.all_changes(before.roads, (_, _, _) => is_manager)
    kept_roads = tx.keeps_rule("only a manager can change a road", may_change_roads)
    proved require kept_roads

    corners_stay = rules.approved_roads_keep_their_corners(before, after)
    kept_corners = tx.keeps_rule("an approved road keeps its corner", corners_stay)
    proved require kept_corners

    may_change_farms = is_manager or rules.farms_keep_their_details(before, after)
    kept_farms = tx.keeps_rule("only a manager can change a farm's details", may_change_farms)
    proved require kept_farms

    has_visits = rules.answers_have_visits(before, after)
    kept_answers = tx.keeps_rule("an answer changes only by a visit", has_visits)
    proved require kept_answers

    keeps_ids = rules.answers_keep_their_ids(before, after)
    kept_ids = tx.keeps_rule("an answer keeps its id until it changes", keeps_ids)
    proved require kept_ids

    kept_visits = tx.keeps_rule("a visit is never rewritten", rules.visits_are_final(before, after))
    proved require kept_visits

    is_attributed = rules.visits_are_by(tx.user_id, tx.now, before, after)
    kept_attributed = tx.keeps_rule("a visit says who recorded it, and when", is_attributed)
    proved require kept_attributed

    may_decide = approvals.all_changes(before.approvals, (_, _, _) => is_manager)
      and approvals.all_new_values(before.approvals, it => it.manager_id, id => id == tx.user_id)
    kept_deciders = tx.keeps_rule("only a manager can approve or withdraw", may_decide)
    proved require kept_deciders

    is_signed = rules.decisions_are_by(tx.user_id, tx.now, before, after)
    kept_signed = tx.keeps_rule("a decision says who made it, and when", is_signed)
    proved require kept_signed

    is_justified = rules.approvals_are_justified(before, after)
    kept_justified = tx.keeps_rule("an approval is for what the signups justify", is_justified)
    proved require kept_justified

    is_final = rules.approvals_are_final(before, after)
    kept_final = tx.keeps_rule("an approval can only be withdrawn, and only once", is_final)
    proved require kept_final

    // No mutation would break the line, even without the guards on it in `invariants`.
    if not tx.skips_proof {
      proved require if before.has_no_gaps() and before.has_no_islands() {
        builds_outward(before, after)
      }

      proved require if before.has_no_gaps() { after.has_no_gaps() }
      proved require if before.has_no_overlaps() { after.has_no_overlaps() }
    }
  }

  // These are checked after every change too, and on the saved rows when a new release starts.
  fn invariants(before: State, after: State, edit checks: saved_state.Checks) {
    checks.guard_rule("every farm is on a road", rules.farms_have_roads(before, after))
    checks.guard_rule("a farm's rows come and go with it", rules.farms_are_whole(before, after))
    checks.guard_rule("every corner is on a road", rules.corners_have_feeders(before, after))
    checks.guard_rule("no road feeds itself", rules.no_road_feeds_itself(before, after))
    checks.guard_rule("approved stretches run end to end", rules.lines_are_unbroken(before, after))

    are_fed = rules.approved_side_roads_are_fed(before, after)
    checks.guard_rule("an approved side road has approved cable to its corner", are_fed)

    roads_stay = rules.approved_roads_stay(before, after)
    kept_approved = checks.keeps_rule("an approved road isn't removed", roads_stay)
    proved require kept_approved
  }
}
