000100* CUSTOMER MASTER. RECORD LENGTH 80                               CUSTOMER
000200 01  CUSTOMER.                                                    CUSTOMER
000300     05  CUST-KEY.                                                CUSTOMER
000400         10  BRANCH         PIC 9(4).           *> POS 01-04      CUSTOMER
000500         10  CUST-NO        PIC 9(8).           *> POS 05-12      CUSTOMER
000600     05  CUST-KEY-X REDEFINES CUST-KEY                            CUSTOMER
000700                            PIC X(12).          *> POS 01-12      CUSTOMER
000800     05  CUST-NAME          PIC X(30).          *> POS 13-42      CUSTOMER
000900     05  ACCOUNT OCCURS 3 TIMES.                *> POS 43-66      CUSTOMER
001000         10  KIND           PIC X.                                CUSTOMER
001100             88  IS-SAVINGS VALUE 'S'.                            CUSTOMER
001200         10  BALANCE        PIC S9(9)V99 COMP-3.                  CUSTOMER
001300         10  FILLER         PIC X.                                CUSTOMER
001400     05  FILLER             PIC X(14).          *> POS 67-80      CUSTOMER
