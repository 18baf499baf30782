// What can happen to a request after it's served, as a clerk enters it and as it's saved.
import json { Json }
import ./bates { PageRange }
import ./calendar { EnteredDate }
import ./facts { What }
import ./meaning
import ./requests { Number }
import ./sets { Code }

pub type Event =
  | response(Response)
  | objection(Objection)
  | withdrawal(Withdrawal)
  | extension(Extension)
  | narrowing(Narrowing)
  | production(Production)
  | recall(Recall)
  | acceptance(Acceptance)
  | discussion(Discussion)
  | motion(Motion)
  | ruling(Ruling)

pub Event is Json {
  tag = :member("kind")
  is_saved = true
}

// What a clerk writes in an entry, such as a scope or a note.
pub type Remark = Text where not it.is_blank() and it.size <= 2_000, "must be 1 to 2,000 bytes"

pub type Labels = List<Code> where 1 <= it.size <= 50

// Names some topics of a request, or with no `topics`, all of them.
pub data Citation { set: Code, request: Number, topics: Labels? = none }
pub Citation is Json { null_is_none = false }

// Whether a request with these labels has every topic that this names.
pub fn Citation.fits(self, labels: [Text]) -> Bool {
  named = @topics else return true
  named.all(label => labels.has(label))
}

pub type Citations = List<Citation> where not it.is_empty(), "must name a request"

pub type Answer = will_produce | complete | none_exist

pub data Response { about: Citations, answer: Answer, promised_by: EnteredDate? = none }
  where promised_by is none or answer is :will_produce, "only will_produce has a promised_by"

pub type Ground =
  | privilege
  | work_product
  | relevance
  | overbreadth
  | burden
  | vagueness
  | privacy
  | other

pub Ground is Json

pub type Grounds = List<Ground> where 1 <= it.size <= 20

// A side may object for the record, and say that it's holding nothing back.
pub data Objection { about: Citations, grounds: Grounds, is_withholding: Bool = true }

// The objection in the entry `objection` was withdrawn or overruled, for the topics that both cite.
pub data Withdrawal { objection: Int, about: Citations }

// A request has one deadline, so an extension can't name a topic.
pub data RequestName { set: Code, request: Number }
pub type RequestNames = List<RequestName> where not it.is_empty(), "must name a request"
pub data Extension { requests: RequestNames, until: EnteredDate }

// The sides agreed to drop these topics, or to limit them to `scope`, which is still owed. If
// that `settles` them, it also lifts the objections made by then.
pub data Narrowing {
  about: Citations,
  drops: Bool = false,
  scope: Remark? = none,
  settles: Bool = false,
}
  where drops == (scope is none), "needs either drops or a scope",
    not settles or scope is not none, "needs a scope to settle"

// `about` is what these pages respond to, which may be nothing.
pub data Delivery { pages: PageRange, about: List<Citation> }
pub type Deliveries = List<Delivery> where not it.is_empty(), "must have some pages"

// One installment. `completes` is what the responding side says that it has now finished.
pub data Production { deliveries: Deliveries, completes: List<Citation> = [] }

pub type PageRanges = List<PageRange> where not it.is_empty(), "must have some pages"

// The producing side took these pages back, from every request that they respond to.
pub data Recall { pages: PageRanges }

// The requesting side doesn't contest the recall in the entry `recall`.
pub data Acceptance { recall: Int }

// The sides conferred about these topics.
pub data Discussion { about: Citations, participants: Remark }

// Either side asked the court to decide these topics.
pub data Motion { about: Citations }

// After `denied`, nothing more is owed. A motion that's withdrawn or sent back has `no_decision`.
pub type Outcome = granted | denied | no_decision

// What came of the motion in the entry `motion`, for the topics that both cite.
pub data Ruling {
  motion: Int,
  about: Citations,
  outcome: Outcome,
  comply_by: EnteredDate? = none,
  scope: Remark? = none,
}
  where if outcome is :granted {
    comply_by is not none
  } else {
    comply_by is none and scope is none
  }, "a grant needs a comply_by, and only a grant has that or a scope"

pub fn Event.page_range_count(self) -> Int {
  match self {
    :production(production) => production.deliveries.size
    :recall(recall) => recall.pages.size
    else => 0
  }
}

// The id of the earlier entry that this one depends on.
pub fn Event.refers_to(self) -> Int? {
  match self {
    :withdrawal(withdrawal) => withdrawal.objection
    :acceptance(acceptance) => acceptance.recall
    :ruling(ruling) => ruling.motion
    else => none
  }
}

// The day by which it says that something has to be done.
pub fn Event.last_day(self) -> EnteredDate? {
  match self {
    :response(response) => response.promised_by
    :extension(extension) => extension.until
    :ruling(ruling) => ruling.comply_by
    else => none
  }
}

pub fn Event.citations(self) -> List<Citation> {
  claim every about: Citation {
    if meaning.cites(self, about) { result.has(about) }
  }

  match self {
    :response(response) => response.about
    :objection(objection) => objection.about
    :withdrawal(withdrawal) => withdrawal.about
    :discussion(discussion) => discussion.about
    :motion(motion) => motion.about
    :ruling(ruling) => ruling.about
    :recall(_) | :acceptance(_) => []
    :production(production) =>
      production.deliveries.flat_map(delivery => copy delivery.about) + production.completes
    :narrowing(narrowing) => narrowing.about
    :extension(extension) =>
      extension.requests.map(name => Citation { set: name.set, request: name.request })
  }
}

// Whether citing a whole request makes it about all of that request's topics. An extension is about
// none, and a withdrawal or a ruling only about those of the entry that it refers to.
pub fn Event.whole_request_means_every_topic(self) -> Bool {
  self is not :extension(_) | :withdrawal(_) | :ruling(_)
}

// Cites the requests that had to be served before this could happen. Pages that were produced
// earlier may respond to a later request, but can't finish it.
pub fn Event.must_follow(self) -> List<Citation> {
  // It has each citation about which the event says anything but that pages respond to it.
  claim every about: Citation, what: What {
    if meaning.says(self, about, what) { result.has(about) }
  }

  claim if self is :production(production) { result == production.completes }

  if self is :production(production) { production.completes } else { @citations() }
}
