// What's wrong with something that the teacher gave, in a file or in a form, in words for her.
pub data Problem { message: Text }
