// The question before an order is canceled, by its family or by the organizer.
import widgets/dialog

// Declare this in a view that goes when its order does.
pub helper cancel_question(on.accept) {
  // An action outlives its view, and the page would then decline the question with a notice that it
  // wasn't answered. A task is stopped with its view, so this one just waits for that, and then
  // takes the question away quietly.
  task withdraw_question {
    on_exit(() => ask.stop())
    await until false
  }

  pub action ask(question: Text, detail: Text = "") {
    skip if running

    if await dialog.confirm(
      question,
      detail,
      accept: "Yes, cancel it",
      decline: "Keep it",
      is_destructive: true,
    ) {
      await on.accept()
    }
  }
}
