// Something that's wrong with the input, in words for whoever has to mend it.
pub data Mistake { message: Text }
