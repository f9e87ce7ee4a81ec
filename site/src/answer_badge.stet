import ../../share/answers { Answer }

pub view AnswerBadge(answer: Answer) {
  <span
    class="badge"
    class.success={answer == :signed}
    class.hue-1={answer == :thinking}
    class.danger={answer == :declined}
  >
    {answer.label}
  </span>
}
