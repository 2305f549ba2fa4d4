// Cuts a theme's quotations from the answers.
import ./answer { Answer, Respondent, Span, Tag, ThemeId }

pub data Quotation { at: Int, span: Span, respondent: Respondent, text: Text }

// Whether it's just what its respondent wrote at that place, byte for byte.
pub spec fn is_verbatim(quotation: Quotation, answers: [Answer]) -> Bool {
  answer = answers.get(quotation.at) else return false
  quotation.respondent == answer.respondent
    and quotation.span.fits(answer.text)
    and quotation.text == answer.text[quotation.span.start..quotation.span.end]
}

pub fn quotations_for(answers: [Answer], theme: ThemeId) -> List<Quotation> {
  claim every quotation in result { is_verbatim(quotation, answers) }
  claim every quotation in result {
    answers[quotation.at].tags.has(Tag { theme, span: quotation.span })
  }

  claim result.size == answers.sum(answer => answer.tags.count(tag => tag.theme == theme))
  claim every at, answer in answers {
    every tag in answer.tags {
      if tag.theme == theme {
        any it in result { it.at == at and it.span == tag.span }
      }
    }
  }

  var found = List<Quotation>()
  for at, answer in answers {
    for tag in answer.tags {
      if tag.theme != theme { continue }
      text = tag.span.text_in(answer.text)
      found.push(Quotation { at, span: tag.span, respondent: answer.respondent, text })
    }
  }

  found
}
