// One approval as it was made, which can be printed for the crew.
import locale
import widgets/dialog
import ../../src/account
import ../../src/approvals { ShownApproval }
import ./layout { Field, FormButtons, Shell }
import ./next_stretch { SignupList }
import ./wording

view ApprovalScreen(road_id: Text, id: Text) at "/approvals/{road_id}/{id}" in Shell {
  live approval = await Server.approvals.one(road_id, id)
  live is_manager = await Server.account.is_manager()
  var is_withdrawing = false

  <title>"Approval for {@approval.road_name}"</title>
  <main class="flow narrow">
    <header>
      <hgroup>
        <h1>{@approval.road_name}</h1>
        <p>"Approved by {@approval.manager} on {locale.moment_date(@approval.at)}"</p>
      </hgroup>
      if @is_manager and @approval.withdrawal is none {
        <button on.click={@is_withdrawing = true}>"Withdraw approval"</button>
      }
    </header>
    if @approval.withdrawal is some(withdrawal) {
      <p class="alert danger">{wording.withdrawal(withdrawal)}</p>
    }
    <section>
      <h2>{wording.span(@approval.stretch)}</h2>
      <p>
        {wording.justification(@approval.stretch)}" These are the signups as they stood that day."
      </p>
      <SignupList of={@approval.stretch}/>
    </section>
  </main>
  if @is_withdrawing {
    <WithdrawDialog approval={@approval} on.close={@is_withdrawing = false}/>
  }
}

view WithdrawDialog(approval: ShownApproval, on.close) {
  <dialog.Dialog aria-label="Withdraw this approval?" on.close={on.close()}>
    <h2>"Withdraw this approval?"</h2>
    <form
      on.submit={
        await Server.approvals.withdraw(approval.road_id, approval.id, form)
        on.close()
      }
    >
      <Field
        label="Reason"
        hint="The approval stays on record, with this beside it."
        name="reason"
        required
        autofocus
      />
      <FormButtons submit="Withdraw" on.dismiss={on.close()}/>
    </form>
  </dialog.Dialog>
}
