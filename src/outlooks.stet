// What the pages work from: the list, the draft as it reads now, and the notices below it.
import ./drafts { Draft }
import ./hours { Minute }
import ./ledgers { Ledger }
import ./names { Names }
import ./offices { Office }
import ./remarks { Remark, Setting }
import ./sentences { Sentence }

pub data Outlook { list: Names, draft: Draft, ledger: Frozen<Ledger> }

pub fn Outlook.of(office: Office, now: Minute) -> Outlook {
  list = office.list()
  draft = office.draft(list, now)
  Outlook { list, draft, ledger: office.ledger }
}

pub fn Outlook.setting(self, sentence: Sentence) -> Setting {
  Setting.new(@ledger.sentences, @draft, sentence)
}

pub fn Outlook.remarks(self, sentence: Sentence) -> List<Remark> {
  @setting(sentence).remarks(@list)
}

// The warnings about all of the draft's sentences, each after its sentence's number.
pub fn Outlook.warnings(self) -> List<Text> {
  @draft.sentences.flat_map(sentence => {
    @remarks(sentence)
      .filter(remark => remark.topic.is_warning())
      .map(remark => "Sentence {sentence.source.sentence}: {remark.text}")
  })
}
