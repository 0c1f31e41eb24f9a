// The header of a binary PBM page: "P4", the width and the height, each followed by white space.
// From # to the end of a line is a comment, which counts as one space. The rows begin right after
// the first space that follows the height.

must not panic

import ./units { Dots }

pub data Header { width: Dots, height: Dots }

pub fn Header.text(self) -> Text { "P4\n{@width} {@height}\n" }

pub table Damage | message: LogLine {
  not_pbm        | "this isn't a binary PBM page, which starts with P4"
  bad_size       | "the width and height have to be numbers from 1 to 2,147,483,647"
  cut_short      | "the input ends before the page does"
  no_pages       | "the input is empty"
}

// It takes a byte at a time, so a comment of any length needs no memory.
pub type HeaderParser { stage: Stage = :start, is_in_comment: Bool = false }

// A number is none until its first digit has come.
type Stage = start | after_p | after_p4 | width(Digits?) | height(width: Dots, Digits?)
type Digits = Int where 0 <= it < 1 << 31

pub fn HeaderParser.new() -> HeaderParser { HeaderParser {} }

// False if there has been nothing but white space, which may come between pages and after the last.
pub fn HeaderParser.has_begun(self) -> Bool { @stage is not :start }

// Returns the header if this byte is its last.
pub fn HeaderParser.push(edit self, byte: u8) -> Header? fails Damage {
  if @is_in_comment {
    if byte is not '\n' | '\r' { return none }
    @is_in_comment = false
  } else if byte == '#' and @stage is not :start | :after_p {
    @is_in_comment = true
    return none
  }

  is_space = byte is ' ' | '\t'..='\r'
  @stage = match @stage {
    :start if is_space => :start
    :start if byte == 'P' => :after_p
    :after_p if byte == '4' => :after_p4
    :after_p4 if is_space => :width(none)
    :start | :after_p | :after_p4 => fail :not_pbm

    :width(none) | :height(_, none) if is_space => return none
    :width(some(number)) if is_space => :height(to_side(number), none)
    :height(width, some(number)) if is_space => return Header { width, height: to_side(number) }
    :width(number) => :width(with_digit(number, byte))
    :height(width, number) => :height(width, with_digit(number, byte))
  }

  none
}

fn with_digit(number: Digits?, byte: u8) -> Digits fails Damage {
  digit = byte.to_digit(10) else fail :bad_size
  Digits.of(10 * (number else 0) + digit) else fail :bad_size
}

fn to_side(number: Digits) -> Dots fails Damage { Dots.of(number) else fail :bad_size }
