import json { Json }
import /src/text { Note }

// The body of a step that takes nothing but a note.
pub data Reasons is Json { note: Note }
