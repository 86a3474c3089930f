/* labeltpl: the stockroom's older module for label templates. See FORMAT.md. */
#ifndef LABELTPL_H
#define LABELTPL_H

#include <stddef.h>
#include <stdio.h>

enum lt_status {
  LT_OK,
  LT_UNKNOWN_COMMAND,
  LT_BAD_VALUE,    /* a value is missing, malformed or out of range */
  LT_BAD_CONTENT,  /* a field's content is unclosed, or has a control character */
  LT_NO_LABEL,     /* the first command isn't L */
  LT_SECOND_LABEL,
  LT_OUT_OF_REACH, /* the cursor doesn't fit in a short */
  LT_NO_MEMORY,
  LT_WRITE_FAILED
};

struct lt_command {
  char op;                      /* the command's letter */
  char option;                  /* for U and A */
  int values[3];                /* as many as the command takes */
  const unsigned char *content; /* for T, C and E */
  size_t content_size;
};

/* Writes the commands as a template, with a line for the label and one for each field. The caller
   keeps the values in range. Nothing is written if some content can't be saved. */
enum lt_status lt_save(FILE *file, const struct lt_command *commands, size_t count);

/* A placed field. Lengths are in printer dots. */
struct lt_box {
  char kind;  /* 'T', 'C' or 'E' */
  char align; /* 'l', 'c' or 'r' */
  short x, y;
  short rotation;  /* degrees clockwise */
  short height;    /* of the type or the bars */
  short bar_width; /* only a barcode uses it */
  unsigned char *content;
  size_t content_size;
  long line;
};

struct lt_template {
  short width, height;
  struct lt_box *boxes;
  size_t box_count;
};

/* Reads a template into boxes. After LT_OK, pass it to lt_free. After anything else there's nothing
   to free, and *line is where reading stopped. */
enum lt_status lt_read(const unsigned char *source, size_t size, struct lt_template *out, long *line);

void lt_free(struct lt_template *tpl);

#endif
