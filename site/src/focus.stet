// What the teacher is looking at. None of it is saved.
import ./rules/verdict { suspects }
import ./session

pub var question: Size = suspects(session.analyses).first()?.question else 0

pub fn open_question(chosen: Size) { @question = chosen }
