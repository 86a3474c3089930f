/* labeltpl: the stockroom's older module for label templates. See FORMAT.md. */
#ifndef LABELTPL_H
#define LABELTPL_H

#include <stddef.h>
#include <stdio.h>

enum lt_status {
  LT_OK,
  LT_BAD_CONTENT, /* a field's content is unclosed, or has a control character */
  LT_WRITE_FAILED
};

struct lt_command {
  char op;                      /* the command's letter */
  char option;                  /* for U and A */
  int values[3];                /* as many as the command takes */
  const unsigned char *content; /* for T, C and E */
  size_t content_size;
};

/* Writes the commands as a template, with a line for the label and one for each field. The caller
   keeps the values in range. Nothing is written if some content can't be saved. */
enum lt_status lt_save(FILE *file, const struct lt_command *commands, size_t count);

#endif
