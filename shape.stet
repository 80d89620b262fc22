// Describes the replies that make up one command's answer, and follows an answer through them.

must only panic explicitly

// What the server does after it has reported an error.
pub type AfterError =
  // It goes on to the next command.
  | ends_answer
  // It still closes this answer, so the command goes on to the last stage of its shape.
  | finishes_answer
  // It ends this answer, and ignores every command up to the next synchronization point. A
  // synchronization point that gets such an error has nothing left to skip.
  | skips_batch

// Any number of `parts`, and then one of `ends`.
type Stage<Kind: Owned> { parts: List<Kind>, ends: List<Kind> }

type ErrorRule<Kind: Owned> { kind: Kind, after: AfterError }

// The answer that a command expects, in terms of the user's own kinds of reply.
pub type Shape<Kind: Owned> { stages: List<Stage<Kind>>, errors: List<ErrorRule<Kind>> = [] }
  // No kind is listed twice, so no rule can override another, and repeats can't slow a search.
  claim every later in 0..@errors.size {
    every earlier in 0..later { @errors[earlier].kind != @errors[later].kind }
  }

pub type ReplyCount = Int where it >= 1

// No reply at all, whether the command works or not.
pub fn Shape.silent() -> Shape<Kind> {
  claim result.stages.is_empty() and result.errors.is_empty()

  Shape { stages: [] }
}

pub fn Shape.is_silent(self) -> Bool {
  claim result == (@stages.size == 0)

  @stages.is_empty()
}

// One reply, of any of these kinds.
pub fn Shape.one<Kind: Owned + Copy>(kinds: [Kind]) -> Shape<Kind> {
  claim result.repeats(1, parts: [], ends: kinds)

  Shape.many([], kinds)
}

// Any number of `parts`, in any order, and then one reply of a kind in `until`.
pub fn Shape.many<Kind: Owned + Copy>(parts: [Kind], until: [Kind]) -> Shape<Kind> {
  claim result.repeats(1, parts, ends: until)

  Shape { stages: [Stage { parts: copy parts, ends: copy until }] }
}

// A known number of replies, each of any of these kinds.
pub fn Shape.exactly<Kind: Owned + Copy>(count: ReplyCount, kinds: [Kind]) -> Shape<Kind> {
  claim result.repeats(count, parts: [], ends: kinds)

  Shape { stages: List.filled(count, Stage<Kind> { parts: [], ends: copy kinds }) }
}

// This shape's replies, and then those of `next`. The errors of both apply to the whole answer, so
// a kind of error that's in both has to have the same rule in each.
pub fn Shape.then<Kind: Owned + Equal>(take self, take next: Shape<Kind>) -> Shape<Kind> {
  require every rule in next.errors { @allows_rule(rule.kind, rule.after) }
  claim identical(result.stages, old @stages + old next.stages)
  claim every rule: ErrorRule<Kind> {
    result.errors.has(rule) == ((old @errors).has(rule) or (old next.errors).has(rule))
  }

  @stages.append(take next.stages)
  for rule in take next.errors { @errors.push_unique(rule) }
  self
}

// Lets a reply of one of these kinds make the command fail, at any point in its answer. A kind
// that already has a rule can only be given that same rule again.
pub fn Shape.or_error<Kind: Owned + Copy + Equal>(
  take self,
  kinds: [Kind],
  after: AfterError = :ends_answer,
) -> Shape<Kind> {
  // If a command only replied when it failed, nobody could tell its error from the next command's.
  require not @is_silent()
  require every kind in kinds { @allows_rule(kind, after) }
  claim identical(result.stages, old @stages)
  claim every rule: ErrorRule<Kind> {
    result.errors.has(rule)
      == ((old @errors).has(rule) or (kinds.has(rule.kind) and rule.after == after))
  }

  for kind in kinds { @errors.push_unique(ErrorRule { kind, after }) }
  self
}

// Whether this kind of error has either this rule or none.
fn Shape.allows_rule<Kind: Owned + Equal>(self, kind: Kind, after: AfterError) -> Bool {
  @errors.all(rule => rule.kind != kind or rule.after == after)
}

// How much of an answer has come.
internal data Progress { stage: Size = 0, has_failed: Bool = false }

// What one more reply does to an answer.
internal type Fit = continues(Progress) | completes | fails_command | fails_batch | misfit

internal fn Shape.fit<Kind: Owned + Equal>(
  self,
  progress: Progress,
  kind: Kind,
  is_sync_point: Bool,
) -> Fit {
  claim (result is :misfit) == not @expects(progress, kind)
  claim if result is :continues(next) { progress.stage <= next.stage < @stages.size }

  // An answer is only a success if it got to its end without an error.
  claim (result is :completes)
    == (progress.stage == @stages.size - 1
      and @stages[progress.stage].ends.has(kind)
      and not progress.has_failed)

  claim if result is :fails_batch {
    not is_sync_point and any rule in @errors { rule.kind == kind and rule.after == :skips_batch }
  }

  // An error is never forgotten, and never made up.
  spec error = @error_at(progress, kind)
  spec has_failed = progress.has_failed or error is not none
  claim if result is :continues(next) { next.has_failed == has_failed }
  claim if result is :fails_command | :fails_batch { has_failed }

  // An end closes its stage, and a part stays in it.
  claim if @stages.get(progress.stage) is some(current) {
    if current.ends.has(kind) {
      if progress.stage == @stages.size - 1 {
        result is :completes | :fails_command
      } else {
        result is :continues(next) and next.stage == progress.stage + 1
      }
    } else if current.parts.has(kind) {
      result == :continues(progress)
    }
  }

  claim if error is some(after) {
    if after == :finishes_answer {
      result is :continues(next) and next.stage == @stages.size - 1
    } else if after == :skips_batch and not is_sync_point {
      result is :fails_batch
    } else {
      result is :fails_command
    }
  }

  stage = @stages.get(progress.stage) else panic("a silent command is never offered a reply")
  last = @stages.size - 1
  if stage.ends.has(kind) {
    if progress.stage < last {
      return :continues(Progress { ..progress, stage: progress.stage + 1 })
    }

    return if progress.has_failed { :fails_command } else { :completes }
  }

  if stage.parts.has(kind) { return :continues(progress) }
  rule = @errors.first_where(rule => rule.kind == kind) else return :misfit
  match rule.after {
    :ends_answer => :fails_command
    :finishes_answer => :continues(Progress { stage: last, has_failed: true })
    :skips_batch => if is_sync_point { :fails_command } else { :fails_batch }
  }
}

// Whether an answer that has come this far is waiting for another reply.
internal spec fn Shape.has_stage(self, progress: Progress) -> Bool { progress.stage < @stages.size }

// Whether a reply of this kind can come next.
internal spec fn Shape.expects<Kind: Owned + Equal>(self, progress: Progress, kind: Kind) -> Bool {
  @stages.get(progress.stage) is some(stage)
    and (stage.parts.has(kind) or stage.ends.has(kind) or any rule in @errors { rule.kind == kind })
}

// What the server does next, if a reply of this kind is an error at this point in the answer.
internal spec fn Shape.error_at<Kind: Owned + Equal>(
  self,
  progress: Progress,
  kind: Kind,
) -> AfterError? {
  stage = try @stages.get(progress.stage)
  if stage.ends.has(kind) or stage.parts.has(kind) { return none }
  @errors.first_where(rule => rule.kind == kind)?.after
}

// Whether a shape is just this stage, so many times over, with no errors.
spec fn Shape.repeats(self, count: Int, parts: [Kind], ends: [Kind]) -> Bool {
  @stages.size == count and @errors.is_empty() and every stage in @stages {
    identical(stage.parts, parts) and identical(stage.ends, ends)
  }
}
